// Runs the queue on a driver that only accepts the addresses of bytes on its chip.

import flashqueue { Chip, Geometry, Queue }
import flashqueue/flash { Flash }
import ./helpers { bytes_of, ids_of, small }

type Strict { chip: Chip }

Strict is Flash {
  fn geometry(self) -> Geometry { @chip.shape }

  fn read(edit self, address: Size, edit into: [u8]) {
    expect address < @chip.shape.size() and address + into.size <= @chip.shape.size()
    with Flash = edit @chip { Flash.read(address, edit into) }
  }

  fn program(edit self, address: Size, bytes: [u8]) {
    expect address < @chip.shape.size() and address + bytes.size <= @chip.shape.size()
    with Flash = edit @chip { Flash.program(address, bytes) }
  }

  fn erase(edit self, sector: Size) {
    with Flash = edit @chip { Flash.erase(sector) }
  }
}

test "an empty report may end the chip" with Flash = Strict { chip: Chip.new(small) } {
  var queue = Queue.open()
  reports = [38, 38, 33, 0].map(size => List.filled(size, u8(size)))
  expect reports.map(report => queue.append(report)) == [21, 85, 149, 187]
  expect Flash.chip.image[187..] == [0x00, 0x00, 0xff, 0xff, 0xfe]

  queue = Queue.open()
  batch = queue.read_batch(10, 1000)
  expect ids_of(batch.reports) == [21, 85, 149, 187]
  expect bytes_of(batch.reports) == reports
  for report in batch.reports {
    expect queue.oldest() == report
    queue.mark_delivered(report.id)
  }

  expect queue.owed == 0
}
