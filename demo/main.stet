// A parking meter that keeps its cash total and a log of payments in cheap flash. One block fails,
// and later the power is cut in the middle of two payments.
import badblocks { Change, Problem, Volume }
import badblocks/flash { Flash, Geometry, PowerCut }
import badblocks/simulated { Chip, Faults }

// Each ticket's entry in the log is the block with its number, from 1 up.
const total_block = 0

data Total { cents: u32 = 0, tickets: u32 = 0 }

fn read_total(volume: Volume) -> Total {
  bytes = volume.read(total_block) catch Problem.blank { return Total {} }
  Total { cents: bytes.load_le32(0), tickets: bytes.load_le32(4) }
}

// The total and the log change in one update, so no power cut can leave them at odds.
fn pay(edit volume: Volume, cents: u32) {
  earlier = read_total(volume)
  ticket = earlier.tickets + 1
  var total = List.filled(volume.block_size(), u8(0)), entry = copy total
  total.store_le32(0, earlier.cents + cents)
  total.store_le32(4, ticket)
  entry.store_le32(0, cents)
  volume.update([
    Change { block: total_block, bytes: total },
    Change { block: ticket, bytes: entry },
  ])
  Console.print("Ticket {ticket} is printed for {cents} cents")
}

fn print_log(volume: Volume) {
  total = read_total(volume)
  Console.print("After a restart, the total is {total.cents} cents, and the log has")
  for ticket in 1..volume.block_count() {
    entry = volume.read(ticket) catch Problem.blank { break }
    place = volume.physical_block(ticket)
    Console.print("  block {ticket}, at physical block {place}: {entry.load_le32(0)} cents")
  }
}

fn main() {
  geometry = Geometry { block_count: 64, block_size: 520 }
  var chip = Chip.new(geometry, Faults { arrives_bad: 0.05 }, seed: 1)

  var volume = with Flash = edit chip { badblocks.format(spares: 10, update_limit: 2) }
  Console.print("The meter has {volume.block_count()} blocks and {volume.spares_left()} spares")
  with Flash = edit chip { pay(edit volume, 150) }

  Console.print("Physical block {volume.physical_block(2)} goes bad")
  chip.set_defect(volume.physical_block(2), :flipped_bit)
  with Flash = edit chip { pay(edit volume, 50) }

  // The first cut comes before its update is committed, and the second as the total is rewritten.
  for operations in [5, 12] {
    chip.cut_power_after(operations)
    with Flash = edit chip {
      pay(edit volume, 200) catch PowerCut(_) { Console.print("The power is cut in mid-payment") }
    }

    chip.restore_power()
    volume = with Flash = edit chip { badblocks.mount() }
    with Flash = edit chip { print_log(volume) }
  }
}
