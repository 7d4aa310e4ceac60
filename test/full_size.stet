// Runs the built package at the spec's size, and on the largest chip that it allows.

import flashqueue { Chip, Geometry, Queue, Refusal, ReportLimit, Unreadable }
import flashqueue/flash { Flash }
import ../demo/parlour

fn check(holds: Bool, rule: Str) {
  if not holds { panic("expected that {rule}") }
}

fn half_a_million_reports() {
  var chip = Chip.new(Geometry { sector_size: 4096, sector_count: 16 })
  start = Clock.monotonic()
  tally = parlour.simulate_farm(edit chip, 500_000, seed: 2)
  elapsed = Clock.monotonic() - start
  Console.print("{tally.accepted} reports and {tally.power_cuts} cuts took {elapsed}")

  check(tally.accepted > 450_000 and tally.power_cuts > 100, "the run is a busy one")
  check(elapsed < 30s, "it takes seconds")

  // A record is at most 48 bytes, so a sector holds at least 84. A cut may cost one more erase.
  most_erases = (tally.accepted + tally.unsure) / 84 + tally.power_cuts
  check(chip.erase_counts.sum() <= most_erases, "each erase is for a full sector")
}

fn largest_chip() {
  shape = Geometry { sector_size: 65_536, sector_count: 16_384 }
  with Flash = Chip.new(shape) {
    var queue = Queue.open(), report = List.filled(queue.max_report_size(), u8(0x5a))
    for n in 0..shape.sector_count + 1 {
      report.store_le32(report.size - 4, u32(n))
      _ = queue.append(report) catch Refusal.full { break }
    }

    queue = Queue.open()
    check(queue.owed == shape.sector_count, "each sector holds one report of the largest size")
    for n in 0..shape.sector_count {
      report.store_le32(report.size - 4, u32(n))
      offered = queue.oldest() else panic("report {n} is missing")
      check(offered.bytes == report, "reports come back intact and in order")
      queue.mark_delivered(offered.id)
    }

    _ = queue.append(report)
    check(Queue.open().owed == 1, "the ring wraps around")
  }
}

// Fills a chip, reads all of it in batches, and only then acknowledges them.
fn whole_chip_in_batches(shape: Geometry, report_size: Size, most_reports: ReportLimit) {
  with Flash = Chip.new(shape) {
    var queue = Queue.open(), report = List.filled(report_size, u8(0x5a)), ids = List<Int>()
    loop {
      ids.push(queue.append(report) catch Refusal.full { break })
    }

    start = Clock.monotonic()
    var done = 0
    for expected in ids.chunks(min(most_reports, ids.size)) {
      batch = queue.read_batch(most_reports, Int.max_value(), after: ids.get(done - 1))
      check(batch.reports.map(sent => sent.id) == expected, "each batch has the next reports")
      check(batch.reports.all(sent => sent.bytes == report), "a batch's reports are intact")
      done += expected.size
    }

    for batch in ids.chunks(min(most_reports, ids.size)) {
      marked = queue.acknowledge(batch[0], batch[batch.size - 1])
      check(marked == batch.size, "an acknowledgment marks its batch")
    }

    elapsed = Clock.monotonic() - start
    Console.print("{ids.size} reports of {report_size} bytes left in batches in {elapsed}")
    check(Queue.open().owed == 0, "batches empty the chip")
    check(elapsed < 30s, "batches take seconds")
  }
}

// Goes twice around the largest chip, with a sector for each report.
fn largest_chip_erased_ahead() {
  shape = Geometry { sector_size: 65_536, sector_count: 16_384 }
  var chip = Chip.new(shape), erases = 0
  start = Clock.monotonic()
  with Flash = edit chip {
    var queue = Queue.open()
    report = List.filled(queue.max_report_size(), u8(0x5a))
    for _ in 0..2 * shape.sector_count {
      if queue.erase_ahead() { erases += 1 }
      id = queue.append(report)
      queue.mark_delivered(id)
    }
  }

  Console.print("{erases} sectors were erased ahead in {Clock.monotonic() - start}")
  check(erases == shape.sector_count, "each sector is erased ahead of its second lap")
  check(chip.erase_counts.all(count => count == 1), "no append erases")
}

// One geometry has the largest sectors and the other the most. Each refuses a queue of the other's,
// whose sector 0 has been erased.
fn half_a_gigabyte_with_other_geometries() {
  shapes =
    [8192, 16_384].map(count => Geometry { sector_size: (1 << 29) / count, sector_count: count })
  for i, shape in shapes {
    var chip = Chip.new(shape)
    with Flash = edit chip {
      var queue = Queue.open()
      report = List.filled(queue.max_report_size(), u8(0x5a))
      first = queue.append(report)
      for _ in 1..shape.sector_count { _ = queue.append(report) }
      queue.mark_delivered(first)
      check(queue.erase_ahead(), "sector 0 is erased")
    }

    with Flash = (Chip.from_image(shapes[1 - i], chip.image) else panic("wrong size")) {
      _ = Queue.open() catch Unreadable.other_geometry { continue }
    }

    panic("a queue opened with another geometry")
  }
}

fn main() {
  half_a_million_reports()
  largest_chip()
  largest_chip_erased_ahead()
  half_a_gigabyte_with_other_geometries()
  whole_chip_in_batches(Geometry { sector_size: 65_536, sector_count: 16_384 }, 65_510, 100)

  // Reading through the backlog for each of these batches would take some 10^11 reads.
  whole_chip_in_batches(Geometry { sector_size: 4096, sector_count: 4096 }, 0, 24)
  whole_chip_in_batches(Geometry { sector_size: 65_536, sector_count: 256 }, 0, Int.max_value())
}
