// Checks when the queue refuses a report and when it erases: first by example, and then beside a
// model that packs reports into sectors.

import flashqueue { Chip, Geometry, Queue, Refusal }
import random
import flashqueue/flash { Flash }
import ./helpers { bytes_of, chip_of, drain, ids_of, numbered, owed_in, small }

test "a full queue refuses a report, and writes nothing" with Flash = Chip.new(small) {
  var queue = Queue.open()
  for n in 0..6 { _ = queue.append(numbered(n)) }

  image = copy Flash.image
  expect queue.append(numbered(6)) fails :full
  expect Flash.image == image
  expect bytes_of(drain(edit queue)) == List.filled_by(6, numbered)
}

test "a sector is reused once all of it is delivered" with Flash = Chip.new(small) {
  var queue = Queue.open()
  ids = List.filled_by(6, n => queue.append(numbered(n)))
  queue.mark_delivered(ids[0])
  expect queue.append(numbered(6)) fails :full

  queue.mark_delivered(ids[1])
  expect Flash.erase_counts == [0, 0, 0]
  expect queue.append(numbered(6)) > ids[5]
  expect Flash.erase_counts == [1, 0, 0]

  queue = Queue.open()
  expect bytes_of(drain(edit queue)) == List.filled_by(5, n => numbered(n + 2))
}

test "sectors wear evenly, and a restart costs no erase" with Flash = Chip.new(small) {
  for n in 0..60 {
    var queue = Queue.open()
    _ = queue.append(numbered(n))
    expect bytes_of(drain(edit queue)) == [numbered(n)]
  }

  expect Flash.erase_counts == [9, 9, 9]
}

test "the smallest chip holds one report of 6 bytes in each sector" {
  shape = Geometry { sector_size: 32, sector_count: 2 }
  var chip = Chip.new(shape)
  with Flash = edit chip {
    var queue = Queue.open()
    expect queue.max_report_size() == 6
    expect queue.append("Bramble") fails :too_large
    expect queue.append("Clover") == 21 and queue.append("Clover") == 53
    expect queue.append("") fails :full

    queue.mark_delivered(21)
    expect queue.append("") == 85
  }

  expect chip.erase_counts == [1, 0]
  expect ids_of(owed_in(shape, chip.image)) == [53, 85]
  expect chip_of(shape, chip.image).erase_counts == [0, 0]
}

data ModelSector { free: Int, owed: Int }

// Every sector that has ever been started, oldest first. The chip holds the last few.
type Model { shape: Geometry, sectors: List<ModelSector> = [], is_next_erased: Bool = false }

// Returns whether there was room. A sector's header takes 21 bytes, and a record's takes 5.
fn Model.append(edit self, size: Int) -> Bool {
  if (@sectors.last()?.free else 0) < size + 5 {
    if @sectors.get(@sectors.size - @shape.sector_count) is some(reused) and reused.owed > 0 {
      return false
    }

    @sectors.push(ModelSector { free: @shape.sector_size - 21, owed: 0 })
    @is_next_erased = false
  }

  edit newest = @sectors[@sectors.size - 1]
  newest.free -= size + 5
  newest.owed += 1
  true
}

fn Model.deliver(edit self) {
  if edit @sectors.first_where(sector => sector.owed > 0) is some(oldest) { oldest.owed -= 1 }
}

// Returns whether the next sector has something to erase, and nothing that's owed.
fn Model.erase_ahead(edit self, held_other_data: Bool) -> Bool {
  if @is_next_erased { return false }
  reused = @sectors.get(@sectors.size - @shape.sector_count)
  @is_next_erased = if reused is some(sector) { sector.owed == 0 } else { held_other_data }
  @is_next_erased
}

test "it refuses only when it must, and erases only to reuse a sector" (seed: u32) {
  var rng = random.new(seed)
  shape = Geometry { sector_size: rng.between(32, 100), sector_count: rng.between(2, 5) }
  var model = Model { shape }
  with Flash = Chip.new(shape) {
    var queue = Queue.open()
    for n in 0..400 {
      if rng.chance(0.1) { queue = Queue.open() }

      if rng.chance(if n / 40 % 2 == 0 { 0.2 } else { 0.7 }) {
        if queue.oldest() is some(report) { queue.mark_delivered(report.id) }
        model.deliver()
      } else {
        report = rng.bytes(rng.between(0, rng.between(0, shape.sector_size - 26)))
        if model.append(report.size) {
          _ = queue.append(report)
        } else {
          expect queue.append(report) fails :full
        }
      }

      expect queue.owed == model.sectors.sum(sector => sector.owed)
      expect Flash.erase_counts.sum() == max(model.sectors.size - shape.sector_count, 0)
    }
  }
}

fn try_append(edit queue: Queue, report: [u8]) -> Int? {
  queue.append(report) catch Refusal.full { return none }
}

test "erasing ahead changes no answer, and only moves an erase earlier" (seed: u32) {
  var rng = random.new(seed)
  shape = Geometry { sector_size: rng.between(32, 100), sector_count: rng.between(2, 5) }
  held_other_data = rng.chance(0.5)
  image = List.filled(shape.size(), if held_other_data { u8(0x55) } else { 0xff })

  // Both chips get the same reports, and only the early one is erased ahead.
  var early = chip_of(shape, image)
  var late = copy early, model = Model { shape }
  var early_queue = with Flash = edit early { Queue.open() }
  var late_queue = with Flash = edit late { Queue.open() }
  for n in 0..400 {
    calls = rng.below(3)
    with Flash = edit early {
      for _ in 0..calls {
        expect early_queue.erase_ahead() == model.erase_ahead(held_other_data)
      }

      if rng.chance(0.1) { early_queue = Queue.open() }
    }

    if rng.chance(if n / 40 % 2 == 0 { 0.2 } else { 0.7 }) {
      offered = with Flash = edit early { early_queue.oldest() }
      expect offered == with Flash = edit late { late_queue.oldest() }
      if offered is some(report) {
        with Flash = edit early { early_queue.mark_delivered(report.id) }
        with Flash = edit late { late_queue.mark_delivered(report.id) }
      }

      model.deliver()
    } else {
      report = rng.bytes(rng.between(0, rng.between(0, shape.sector_size - 26)))
      erases_before = early.erase_counts.sum()
      id = with Flash = edit early { try_append(edit early_queue, report) }
      expect id == with Flash = edit late { try_append(edit late_queue, report) }
      expect model.append(report.size) == (id is not none)
      expect calls == 0 or early.erase_counts.sum() == erases_before
    }

    var counts = copy late.erase_counts
    if model.is_next_erased { counts[model.sectors.size % shape.sector_count] += 1 }
    expect early.erase_counts == counts
    expect model.is_next_erased or early.image == late.image
  }
}
