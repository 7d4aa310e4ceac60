const small = Geometry { sector_size: 32, sector_count: 2 }

test "a new chip is erased" { expect Chip.new(small).image == List.filled(64, u8(0xff)) }

test "programming clears bits and never sets them" (first: u8, second: u8) {
  var chip = Chip.new(small), found = [u8(0); 3]
  with Flash = edit chip {
    Flash.program(5, [first])
    Flash.program(5, [second])
    Flash.read(4, edit found)
  }

  expect found == [0xff, first & second, 0xff]
}

test "erasing sets the bits of one whole sector" {
  var chip = Chip.new(small)
  with Flash = edit chip {
    Flash.program(0, [u8(0); 64])
    Flash.erase(1)
  }

  expect chip.image == List.filled(32, u8(0)) + List.filled(32, u8(0xff))
  expect chip.erase_counts == [0, 1]
}

test "an image has to be the size of the chip" {
  image = List.filled_by(64, i => u8(i))
  expect Chip.from_image(small, image)?.image == image
  expect Chip.from_image(small, image + [0]) is none
  expect Chip.from_image(small, []) is none
}
