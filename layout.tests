const shape = Geometry { sector_size: 4096, sector_count: 16 }

// Chips in the field hold these bytes, so a change here needs a new magic number.
expect record_header(0x0102) == [0x02, 0x01, 0xfd, 0xfe, 0xff]

test "a sector's header has the magic number, the lap and the geometry" {
  header = sector_header(shape, 7)
  expect header[..4] == "MFQ1".bytes
  expect header[4..12] == [7, 0, 0, 0, 0xff, 0x0f, 16, 0]
  expect header[12..] == [0xf8, 0xff, 0xff, 0xff, 0x00, 0xf0, 0xef, 0xff, 0xff]
}

test record_state {
  [0xff, 0xff, 0xff, 0xff, 0xff] => :blank
  [0x03, 0x00, 0xff, 0xff, 0xff] => :torn_size
  [0x03, 0x00, 0xfc, 0xff, 0xff] => :half_written(3)
  [0x03, 0x00, 0xfc, 0xff, 0xfe] => :owed(3)
  [0x03, 0x00, 0xfc, 0xff, 0xfc] => :delivered(3)
  [0x00, 0x00, 0xff, 0xff, 0xfe] => :owed(0)
  [0x03, 0x00, 0xfc, 0xff, 0xfd] => :damaged
  [0x03, 0x00, 0xff, 0xff, 0xfe] => :damaged
}

test "a sector's header says how the sector is used" {
  var header = sector_header(shape, 7)
  expect sector_state(shape, header) == :in_use(7)
  expect sector_state(Geometry { ..shape, sector_count: 8 }, header) == :other_geometry
  expect sector_state(Geometry { ..shape, sector_size: 512 }, header) == :other_geometry

  header[sector_status_at] = next_released_status
  expect sector_state(shape, header) == :next_released(7)
  expect sector_state(shape, [0xff; sector_header_size]) == :unused

  header[sector_status_at] = 0xfd
  expect sector_state(shape, header) == :damaged
  expect sector_state(shape, [0; sector_header_size]) == :damaged
}
