// Erases the next sector ahead of time, on chips whose ids are known.

import flashqueue { Chip, Geometry, MustReopen, PowerCut, Queue, Tear }
import flashqueue/flash { Flash }
import ./helpers { first_sector_delivered, ids_of, owed_in, small }

fn filler(size: Size) -> List<u8> { List.filled(size, 0x5a) }

fn expect_nothing_to_erase(edit queue: Queue, edit chip: Chip) {
  was = copy chip
  expect not with Flash = edit chip { queue.erase_ahead() }
  expect chip.image == was.image and chip.erase_counts == was.erase_counts
}

test "its erase takes the place of the append's, also after a restart" {
  var chip = Chip.new(small)
  var queue = with Flash = edit chip { first_sector_delivered() }
  expect with Flash = edit chip { queue.erase_ahead() }
  expect chip.erase_counts == [1, 0, 0] and chip.image[..64].all(byte => byte == 0xff)

  expect_nothing_to_erase(edit queue, edit chip)
  queue = with Flash = edit chip { Queue.open() }
  expect_nothing_to_erase(edit queue, edit chip)

  with Flash = edit chip { expect queue.append(filler(38)) == 213 }
  expect chip.erase_counts == [1, 0, 0]
}

test "reports go on filling the newest sector" with Flash = Chip.new(small) {
  var queue = first_sector_delivered()
  expect queue.erase_ahead()
  expect [10, 8, 0].map(size => queue.append(filler(size))) == [164, 179, 213]
  expect Flash.erase_counts == [1, 0, 0]
  expect ids_of(owed_in(small, Flash.image)) == [85, 110, 149, 164, 179, 213]
}

test "it never goes further than the next sector" with Flash = Chip.new(small) {
  var queue = first_sector_delivered()
  expect queue.acknowledge(85, 149) == 3
  expect List.filled_by(3, _ => queue.erase_ahead()) == [true, false, false]
  expect Flash.erase_counts == [1, 0, 0]

  expect queue.append(filler(38)) == 213
  expect queue.erase_ahead()
  expect queue.append(filler(38)) == 277
  expect Flash.erase_counts == [1, 1, 0]
}

test "after a cut and reopening, the same call finishes the job" with Flash = Chip.new(small) {
  // The call reads the old header, releases the sector and erases it.
  operations = each(0..3)
  tear = each(Tear.nothing, :everything)
  var queue = first_sector_delivered()
  Flash.power_on_for(operations, tear)
  expect queue.erase_ahead() fails PowerCut {}

  Flash.power_on()
  image = copy Flash.image
  expect queue.append(filler(0)) fails MustReopen {}
  expect queue.erase_ahead() fails MustReopen {}
  expect Flash.image == image and ids_of(owed_in(small, Flash.image)) == [85, 110, 149]

  queue = Queue.open()
  was_finished = operations == 2 and tear is :everything
  expect queue.erase_ahead() == not was_finished
  erases = if operations == 2 and not was_finished { 2 } else { 1 }
  expect Flash.erase_counts == [erases, 0, 0]
  expect queue.append(filler(38)) == 213
  expect Flash.erase_counts == [erases, 0, 0]
}

test "the call has no fourth operation to cut" with Flash = Chip.new(small) {
  var queue = first_sector_delivered()
  Flash.power_on_for(3, :nothing)
  expect queue.erase_ahead()
}

test "an erased chip needs no erase" {
  var chip = Chip.new(small)
  var queue = with Flash = edit chip { Queue.open() }
  expect_nothing_to_erase(edit queue, edit chip)
  expect chip.image.all(byte => byte == 0xff)

  with Flash = edit chip { expect queue.append(filler(10)) == 21 }
  expect_nothing_to_erase(edit queue, edit chip)
  expect chip.erase_counts == [0, 0, 0]
}

test "other data is erased ahead too, from sector 0 on" with Flash = Chip.new(small) {
  Flash.program(0, [u8(0x55); 192])
  var queue = Queue.open()
  expect queue.owed == 0 and queue.erase_ahead()
  expect queue.append(filler(10)) == 21
  expect Flash.erase_counts == [1, 0, 0]

  expect queue.erase_ahead()
  expect Flash.erase_counts == [1, 1, 0]
}

test "a parlour that makes the call between cows never erases in an append" {
  shape = Geometry { sector_size: 4096, sector_count: 16 }
  var early = Chip.new(shape), late = Chip.new(shape), erases = 0
  var early_queue = with Flash = edit early { Queue.open() }
  var late_queue = with Flash = edit late { Queue.open() }
  for _ in 0..3000 {
    if with Flash = edit early { early_queue.erase_ahead() } { erases += 1 }
    expect early.erase_counts.sum() == erases

    id = with Flash = edit early { pass_a_report(edit early_queue) }
    expect early.erase_counts.sum() == erases
    expect id == with Flash = edit late { pass_a_report(edit late_queue) }
  }

  expect erases == 20 and late.erase_counts.sum() == 19
}

fn pass_a_report(edit queue: Queue) -> Int {
  id = queue.append(filler(42))
  queue.mark_delivered(id)
  id
}

test "a sector isn't erased until its last report is delivered" {
  var chip = Chip.new(Geometry { sector_size: 64, sector_count: each(2, 3) })
  var queue = with Flash = edit chip { Queue.open() }
  with Flash = edit chip {
    for _ in 0..2 * Flash.shape.sector_count { _ = queue.append(filler(10)) }
  }

  for id in [21, 36] {
    expect_nothing_to_erase(edit queue, edit chip)
    with Flash = edit chip {
      expect queue.append(filler(38)) fails :full
      queue.mark_delivered(id)
    }
  }

  expect with Flash = edit chip { queue.erase_ahead() }
  expect chip.erase_counts[0] == 1 and chip.erase_counts.sum() == 1
}
