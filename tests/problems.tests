// Users see these words, so they mustn't change by accident.

import badblocks { Problem }
import badblocks/flash { PowerCut }

fn printed(problem: Problem) -> Text { "{problem}" }

test printed {
  :no_table          => "the chip has no sound remapping table"
  :table_lost        => "the chip holds data, but has lost its remapping table"
  :already_formatted => "the chip is already formatted"
  :pool_too_large    => "that many spares don't fit in this chip or its table"
  :no_such_block     => "the volume has no such block"
  :wrong_size        => "the data isn't the size of a block"
  :blank             => "the block is blank"
  :damaged           => "the block is unfinished or damaged"
  :out_of_spares     => "a block failed, and no good spare is left"
  :table_not_saved   => "the remapping table can't be saved in two copies"
  :too_many_blocks   => "that's more blocks than an update can have"
  :repeated_block    => "the update names a block twice"
}

expect "{PowerCut {}}" == "the flash lost power"
