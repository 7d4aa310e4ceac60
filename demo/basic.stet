// Queues two reports, loses power partway through a third, and delivers what survived.

import flashqueue { Chip, Geometry, PowerCut, Queue }
import flashqueue/flash { Flash }

fn main() {
  var chip = Chip.new(Geometry { sector_size: 4096, sector_count: 16 })
  var queue = with Flash = edit chip { Queue.open() }
  with Flash = edit chip {
    _ = queue.append("Daisy 12.4 l")
    _ = queue.append("Clover 9.8 l")
  }

  // One more operation finishes, and the next is torn after three bytes.
  chip.power_on_for(1, :first_bytes(3))
  with Flash = edit chip {
    _ = queue.append("Bramble 11.0 l") catch PowerCut {} { Console.print("the power failed") }
  }

  chip.power_on()
  with Flash = edit chip {
    queue = Queue.open()
    while queue.oldest() is some(report) {
      Console.print("sending {report.bytes.utf8_lossy()}")
      queue.mark_delivered(report.id)  // Do this only once it has been acknowledged.
    }
  }
}
