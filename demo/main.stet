// A parking meter that logs each payment in a block of cheap flash. One block fails, and later the
// power is cut in the middle of a write.
import badblocks { Problem, Volume }
import badblocks/flash { Flash, Geometry, PowerCut }
import badblocks/simulated { Chip, Faults }

// A power cut can spoil the block that's being written. So each payment gets a new block, and only
// a payment that has no ticket yet can be lost.
fn pay(edit volume: Volume, ticket: Int, cents: u32) {
  var record = List.filled(volume.block_size(), u8(0))
  record.store_le32(0, cents)
  volume.write(ticket, record)
  Console.print("Ticket {ticket} is printed for {cents} cents")
}

fn print_log(volume: Volume) {
  for ticket in 0..volume.block_count() {
    entry = "{volume.read(ticket).load_le32(0)} cents" catch Problem(problem) {
      if problem is :blank { break }
      "{problem}"
    }

    Console.print("  block {ticket}, at physical block {volume.physical_block(ticket)}: {entry}")
  }
}

fn main() {
  geometry = Geometry { block_count: 64, block_size: 520 }
  var chip = Chip.new(geometry, Faults { arrives_bad: 0.05 }, seed: 1)

  var volume = with Flash = edit chip { badblocks.format(spares: 10) }
  Console.print("The meter has {volume.block_count()} blocks and {volume.spares_left()} spares")
  with Flash = edit chip { pay(edit volume, 0, 150) }

  Console.print("Physical block {volume.physical_block(1)} goes bad")
  chip.set_defect(volume.physical_block(1), :flipped_bit)
  with Flash = edit chip { pay(edit volume, 1, 50) }

  chip.cut_power_after(1)
  with Flash = edit chip {
    pay(edit volume, 2, 200) catch PowerCut(_) { Console.print("The power is cut in mid-write") }
  }

  chip.restore_power()
  Console.print("After a restart, the log has")
  with Flash = edit chip { print_log(badblocks.mount()) }
}
