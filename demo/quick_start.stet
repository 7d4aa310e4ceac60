// Queues five reports, loses power partway through a sixth, and sends what survived in batches.

import flashqueue { Chip, Geometry, PowerCut, Queue }
import flashqueue/flash { Flash }

fn main() {
  var chip = Chip.new(Geometry { sector_size: 4096, sector_count: 16 })
  var queue = with Flash = edit chip { Queue.open() }
  with Flash = edit chip {
    for cow in ["Daisy", "Clover", "Bella", "Molly", "Poppy"] { _ = queue.append(cow) }
  }

  // One more operation finishes, and the next is torn after three bytes.
  chip.power_on_for(1, :first_bytes(3))
  with Flash = edit chip {
    _ = queue.append("Bramble") catch PowerCut {} { Console.print("the power failed") }
  }

  chip.power_on()
  with Flash = edit chip {
    queue = Queue.open()
    while queue.owed > 0 {
      reports = queue.read_batch(2, queue.max_report_size()).reports
      cows = reports.map(report => report.bytes.utf8_lossy()).join(" and ")
      Console.print("sending {cows}")

      // Do this only once the receiver has acknowledged the batch.
      _ = queue.acknowledge(reports[0].id, reports[reports.size - 1].id)
    }
  }
}
