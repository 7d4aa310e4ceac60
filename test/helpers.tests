// The chips, reports and queues that several files of tests start from.

import flashqueue { Chip, Geometry, Queue, Report }
import flashqueue/flash { Flash }

// Each sector has room for 43 bytes of records, such as two reports of 16 bytes.
pub const small = Geometry { sector_size: 64, sector_count: 3 }

pub fn chip_of(shape: Geometry, image: [u8]) -> Chip {
  Chip.from_image(shape, copy image) else panic("wrong size")
}

pub fn open_image(shape: Geometry, image: [u8]) -> Queue {
  with Flash = chip_of(shape, image) { Queue.open() }
}

// A report of 16 bytes.
pub fn numbered(n: Int) -> List<u8> { copy "report {n.zero_pad(9)}".bytes }

// Returns the image of a queue that has reports at addresses 21, 42 and 85.
pub fn sample_image() -> List<u8> {
  var chip = Chip.new(small)
  with Flash = edit chip {
    var queue = Queue.open()
    for n in 0..3 { _ = queue.append(numbered(n)) }
  }

  chip.image
}

// Appends reports 21 and 36 to sector 0, 85 and 110 to sector 1, and 149 to sector 2. Each is
// filled with this byte, or else with its own size.
pub fn five_reports(byte: u8? = none) -> Queue {
  var queue = Queue.open()
  ids = [10, 10, 20, 0, 10].map(size => queue.append(List.filled(size, byte else u8(size))))
  expect ids == [21, 36, 85, 110, 149]
  queue
}

// The same five, once those in sector 0 have been delivered. So 85, 110 and 149 are owed.
pub fn first_sector_delivered(byte: u8 = 0x5a) -> Queue {
  var queue = five_reports(byte)
  expect queue.acknowledge(21, 36) == 2
  queue
}

// Delivers everything that's owed, a report at a time, and returns it.
pub fn drain(edit queue: Queue) -> List<Report> {
  var reports = List<Report>()
  while queue.oldest() is some(report) {
    queue.mark_delivered(report.id)
    reports.push(report)
  }

  reports
}

// Returns all that a restart from this image would deliver. One batch has to give the same reports
// as taking them singly.
pub fn owed_in(shape: Geometry, image: [u8]) -> List<Report> {
  with Flash = chip_of(shape, image) {
    var queue = Queue.open()
    batch = queue.read_batch(Int.max_value(), Int.max_value())
    expect drain(edit queue) == batch.reports
    batch.reports
  }
}

pub fn ids_of(reports: [Report]) -> List<Int> { reports.map(report => report.id) }

pub fn bytes_of(reports: [Report]) -> List<List<u8>> { reports.map(report => report.bytes) }
