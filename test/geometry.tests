// Opens images with geometries other than the one that they were written with.

import flashqueue { Chip, Geometry, PowerCut, Queue, Refusal, Tear }
import random
import flashqueue/flash { Flash }
import ./helpers {
  bytes_of, chip_of, first_sector_delivered, ids_of, numbered, open_image, owed_in, sample_image,
  small,
}

// Every other geometry of the same total size.
fn others(shape: Geometry) -> List<Geometry> {
  List
    .filled_by(shape.size() / 32 - 1, n => n + 2)
    .filter(count => count != shape.sector_count and shape.size() % count == 0)
    .map(count => Geometry { sector_size: shape.size() / count, sector_count: count })
}

expect others(small).map(other => other.sector_size) == [96, 48, 32]

fn expect_others_refused(chip: Chip) {
  for other in others(chip.shape) {
    with Flash = chip_of(other, chip.image) {
      expect Queue.open() fails :other_geometry
      expect Flash.image == chip.image
    }
  }
}

test "a saved image opens, but only with its own geometry" {
  expect bytes_of(owed_in(small, sample_image())) == List.filled_by(3, numbered)
  other = Geometry { sector_size: 96, sector_count: 2 }
  expect open_image(other, sample_image()) fails :other_geometry
}

test "other geometries are refused after sector 0 is erased ahead" {
  var chip = Chip.new(small)
  with Flash = edit chip {
    // Where another geometry starts a sector, a report of zeros looks like a damaged header.
    var queue = first_sector_delivered(each(0x5a, 0xff, 0x00))
    expect queue.erase_ahead()
  }

  expect_others_refused(chip)
  expect ids_of(owed_in(small, chip.image)) == [85, 110, 149]
}

test "other geometries are refused wherever the append that reuses sector 0 is cut" {
  // The append releases the sector, reads it, erases it and makes four programs.
  operations = each(0..=7)
  tear = each(Tear.nothing, :everything, :first_bytes(3), :scattered(1))
  var chip = Chip.new(small)
  with Flash = edit chip {
    var queue = first_sector_delivered(each(0x5a, 0x00))
    Flash.power_on_for(operations, tear)
    id: Int? = queue.append([u8(7); 38]) catch PowerCut {} { none }
    expect id == if operations == 7 { 213 } else { none }
  }

  expect_others_refused(chip)
  is_valid = chip.image[25] == 0xfe
  expect ids_of(owed_in(small, chip.image)) == [85, 110, 149, 213][..if is_valid { 4 } else { 3 }]
}

test "a chip with no queue opens as an empty one with any geometry" {
  image = List.filled(192, each(u8(0xff), 0x55))
  for shape in others(small) + [small] { expect owed_in(shape, image) == [] }
}

// This is a limit that README.md gives.
test "a chip that its own geometry refuses as damaged may look empty to another"
    with Flash = Chip.new(small) {
  var queue = Queue.open()
  expect List.filled_by(2, _ => queue.append([u8(0x5a); 38])) == [21, 85]
  Flash.erase(0)
  expect Queue.open() fails :damaged_at(0)
  expect owed_in(Geometry { sector_size: 96, sector_count: 2 }, Flash.image) == []
}

// The header that a geometry gives its sectors on the first lap, with the next one released.
fn header_for(shape: Geometry) -> List<u8> {
  with Flash = Chip.new(shape) {
    var queue = Queue.open()
    _ = queue.append("")
    Flash.image[..20] + [0xfe]
  }
}

test "a report that imitates a header can fool another geometry, but never its own" {
  other = Geometry { sector_size: 96, sector_count: 2 }
  var chip = Chip.new(small)
  with Flash = edit chip {
    var queue = Queue.open()
    queue.mark_delivered(queue.append([u8(1); 38]))

    // Its bytes start at 90. The other geometry's sector 1 then has a header, and one record that
    // runs to the chip's end.
    imitation = List.filled(6, u8(1)) + header_for(other) + [70, 0, 0xb9, 0xff, 0xfc]
    expect queue.append(imitation) == 85 and queue.append([u8(1); 38]) == 149
    expect queue.erase_ahead()
  }

  expect ids_of(owed_in(small, chip.image)) == [85, 149]
  expect owed_in(other, chip.image) == []
}

test "a torn erase that makes another geometry's header of old data doesn't stop the chip opening" {
  other = Geometry { sector_size: each(32, 48), sector_count: 6 }
  shape = Geometry { sector_size: 3 * other.sector_size, sector_count: 2 }
  var chip = chip_of(shape, List.filled_by(shape.size(), at => if at % shape.sector_size == 0 {
    u8(0x80)
  } else {
    0
  }))

  var queue = with Flash = edit chip { Queue.open() }
  at = other.sector_size * each(1, 2)
  chip.power_on_for(1, :bits(List.filled(at, u8(0)) + header_for(other)))
  with Flash = edit chip { expect queue.erase_ahead() fails PowerCut {} }
  expect chip.image[at..at + 21] == header_for(other)
  expect owed_in(shape, chip.image) == []
}

test "only a chip with no queue is read for other geometries, once for each"
    with Flash = Chip.new(small) {
  _ = Queue.open()
  expect Flash.read.calls.map(call => call.args.address) == [0, 64, 128, 96, 144, 160]

  var queue = first_sector_delivered()
  expect queue.erase_ahead()
  since = Flash.read.calls.size
  _ = Queue.open()
  expect Flash.read.calls[since..].map(call => call.args.address)
    == [0, 64, 128, 64, 85, 110, 115, 115, 149, 164, 164]
}

fn random_step(edit rng: random.Rng, edit queue: Queue) {
  match rng.below(5) {
    0 => _ = queue.erase_ahead()
    1 | 2 => if queue.oldest() is some(report) { queue.mark_delivered(report.id) }
    else => {
      size = rng.between(0, queue.max_report_size())
      report = if rng.chance(0.5) { List.filled(size, u8(0)) } else { rng.bytes(size) }
      _ = queue.append(report) catch Refusal.full {}
    }
  }
}

test "whatever the calls and the cuts, a queue only opens with its own geometry" (seed: u32) {
  var rng = random.new(seed)
  shape = Geometry { sector_size: 12 * rng.between(3, 10), sector_count: rng.between(2, 6) }
  var chip =
    chip_of(shape, List.filled(shape.size(), if rng.chance(0.5) { u8(0xff) } else { 0x55 }))
  var queue = with Flash = edit chip { Queue.open() }
  with Flash = edit chip { _ = queue.append("Daisy") }

  for n in 0..300 {
    tear: Tear = if rng.chance(0.5) { :scattered(n) } else { :first_bytes(rng.below(40)) }
    chip.power_on_for(rng.below(20), tear)
    with Flash = edit chip { random_step(edit rng, edit queue) } catch PowerCut {} {
      chip.power_on()
      queue = with Flash = edit chip { Queue.open() }
    }

    expect_others_refused(chip)
  }

  expect chip.erase_counts[0] > 1
}
