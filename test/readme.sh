#!/bin/sh
# Runs README.md's example, and checks that it prints what README.md says.
set -e

fenced() { awk -v start="\`\`\`$1" '$0 == "```" { inside = 0 } inside; $0 == start { inside = 1 }' README.md; }

# Inside its own project, the package has no scope.
mkdir -p tmp
fenced stet | sed 's|meter/badblocks|badblocks|' > tmp/readme.stet
fenced text > tmp/readme.expected
stet run tmp/readme.stet > tmp/readme.printed
diff tmp/readme.expected tmp/readme.printed
