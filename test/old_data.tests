// Starts a queue on a chip that isn't erased. outages.tests also cuts the power as it does so.

import ../flashqueue { Chip, Geometry, PowerCut, Queue }
import ../flash { Flash }
import ../layout
import ./helpers { bytes_of, chip_of, drain, numbered, open_image, owed_in, small }

test "a chip that holds other data is erased a sector at a time" {
  var chip = chip_of(small, List.filled_by(192, i => u8(i)))
  with Flash = edit chip {
    var queue = Queue.open()
    for n in 0..3 { _ = queue.append(numbered(n)) }
    queue = Queue.open()
    expect bytes_of(drain(edit queue)) == List.filled_by(3, numbered)
  }

  expect chip.erase_counts == [1, 1, 0]
}

test "a chip of zeros is refused until every sector has been erased"
    with Flash = chip_of(small, [u8(0); 192]) {
  for sector in 0..3 {
    expect Queue.open() fails :damaged_at(address) and address == 64 * sector
    Flash.erase(sector)
  }

  var queue = Queue.open()
  expect queue.append("Daisy") == 21
}

test "one stray bit at the end of a sector is erased before the sector is used" {
  shape = Geometry { sector_size: 600, sector_count: 2 }
  with Flash = Chip.new(shape) {
    Flash.program(each(0, 20, 21, 276, 277, 599), [0xfe])
    var queue = Queue.open()
    report = List.filled(queue.max_report_size(), u8(0xff))
    _ = queue.append(report)
    expect Flash.erase_counts == [1, 0] and bytes_of(drain(edit queue)) == [report]
  }
}

test "a torn erase of old data costs no accepted report, and brings back no old one" {
  shape = Geometry { sector_size: 64, sector_count: each(2, 3) }
  var old_sector = List<u8>()
  old_sector.extend(layout.sector_header(shape, 1))
  old_sector[layout.sector_status_at] = layout.next_released_status
  old_sector.extend([3, 0, 0xfc, 0xff, layout.valid_status, 'o', 'l', 'd'])
  old_sector.grow_to(64, 0xff)

  // A torn erase could undo a wipe that only cleared bits, so that chip is refused.
  var image = List.filled(shape.size(), u8(0xff))
  image[64..128].copy_from(old_sector)
  image[64..64 + each(1, 64)].fill(0)
  expect open_image(shape, image) fails :damaged_at(64)

  // It can't take away a 1 that no header has.
  image[64] = 0x80
  var used = chip_of(shape, image)
  var queue = with Flash = edit used { Queue.open() }
  with Flash = edit used { _ = queue.append(numbered(0)) }
  used.power_on_for(1, :bits(old_sector))
  with Flash = edit used { expect queue.append([u8(1); 38]) fails PowerCut {} }
  expect bytes_of(owed_in(shape, used.image)) == [numbered(0)]
}
