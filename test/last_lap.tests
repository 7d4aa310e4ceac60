// Starts from headers that say that the ring is on its last lap.

import ../flash { Flash }
import ../flashqueue { Chip, Queue }
import ../layout
import ./helpers { bytes_of, drain, numbered, small }

test "the last lap ends in a refusal, and not in ids that start again"
    with Flash = Chip.new(small) {
  for sector in 0..3 {
    Flash.program(sector * 64, layout.sector_header(small, u32.max_value()))
  }

  var queue = Queue.open()
  for n in 0..2 { _ = queue.append(numbered(n)) }
  expect queue.append(numbered(2)) fails :worn_out
  expect bytes_of(drain(edit queue)) == [numbered(0), numbered(1)]
}

test "no sector is erased ahead for a lap that will never come" with Flash = Chip.new(small) {
  for sector in 0..3 {
    lap = if sector < 2 { u32.max_value() } else { u32.max_value() - 1 }
    Flash.program(sector * 64, layout.sector_header(small, lap))
  }

  var queue = Queue.open()
  expect queue.erase_ahead()
  for n in 0..3 { _ = queue.append(numbered(n)) }

  image = copy Flash.image
  expect not queue.erase_ahead()
  expect Flash.image == image and Flash.erase_counts == [0, 0, 1]
}
