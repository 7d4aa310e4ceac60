// Compares the queue's refusals and erases with a model that packs reports into sectors.

import flashqueue { Chip, Geometry, Queue }
import random
import flashqueue/flash { Flash }

data ModelSector { free: Int, owed: Int }

// Every sector that has ever been started, oldest first. The chip holds the last few.
type Model { shape: Geometry, sectors: List<ModelSector> = [] }

// Returns whether there was room. A sector's header takes 21 bytes, and a record's takes 5.
fn Model.append(edit self, size: Int) -> Bool {
  if (@sectors.last()?.free else 0) < size + 5 {
    if @sectors.get(@sectors.size - @shape.sector_count) is some(reused) and reused.owed > 0 {
      return false
    }

    @sectors.push(ModelSector { free: @shape.sector_size - 21, owed: 0 })
  }

  edit newest = @sectors[@sectors.size - 1]
  newest.free -= size + 5
  newest.owed += 1
  true
}

fn Model.deliver(edit self) {
  if edit @sectors.first_where(sector => sector.owed > 0) is some(oldest) { oldest.owed -= 1 }
}

test "it refuses only when it must, and erases only to reuse a sector" (seed: u32) {
  var rng = random.new(seed)
  shape = Geometry { sector_size: rng.between(32, 100), sector_count: rng.between(2, 5) }
  var model = Model { shape }
  with Flash = Chip.new(shape) {
    var queue = Queue.open()
    for n in 0..400 {
      if rng.chance(0.1) { queue = Queue.open() }

      if rng.chance(if n / 40 % 2 == 0 { 0.2 } else { 0.7 }) {
        if queue.oldest() is some(report) { queue.mark_delivered(report.id) }
        model.deliver()
      } else {
        report = rng.bytes(rng.between(0, rng.between(0, shape.sector_size - 26)))
        if model.append(report.size) {
          _ = queue.append(report)
        } else {
          expect queue.append(report) fails :full
        }
      }

      expect queue.owed == model.sectors.sum(sector => sector.owed)
      expect Flash.erase_counts.sum() == max(model.sectors.size - shape.sector_count, 0)
    }
  }
}
