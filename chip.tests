const small = Geometry { sector_size: 32, sector_count: 2 }

test "a new chip is erased" { expect Chip.new(small).image == List.filled(64, u8(0xff)) }

test "programming clears bits and never sets them" (first: u8, second: u8) {
  var chip = Chip.new(small), found = [u8(0); 3]
  with Flash = edit chip {
    Flash.program(5, [first])
    Flash.program(5, [second])
    Flash.read(4, edit found)
  }

  expect found == [0xff, first & second, 0xff]
}

test "erasing sets the bits of one whole sector" {
  var chip = Chip.new(small)
  with Flash = edit chip {
    Flash.program(0, [u8(0); 64])
    Flash.erase(1)
  }

  expect chip.image == List.filled(32, u8(0)) + List.filled(32, u8(0xff))
  expect chip.erase_counts == [0, 1]
}

test "an image has to be the size of the chip" {
  image = List.filled_by(64, i => u8(i))
  expect Chip.from_image(small, image)?.image == image
  expect Chip.from_image(small, image + [0]) is none
  expect Chip.from_image(small, []) is none
}

// Returns what's left of programming four zeros on an erased chip.
fn torn_program(tear: Tear) -> List<u8> {
  var chip = Chip.new(small)
  chip.power_on_for(0, tear)
  with Flash = edit chip { expect Flash.program(0, [0, 0, 0, 0]) fails PowerCut {} }
  copy chip.image[..4]
}

test torn_program {
  :nothing            => [0xff, 0xff, 0xff, 0xff]
  :everything         => [0, 0, 0, 0]
  :first_bytes(3)     => [0, 0, 0, 0xff]
  :bits([0x00, 0x81]) => [0xff, 0x7e, 0xff, 0xff]
}

test "a scattered tear reaches some bits, and the same ones for the same seed" {
  torn = torn_program(:scattered(1))
  expect torn.any(byte => byte is 1..=254)
  expect torn == torn_program(:scattered(1)) and torn != torn_program(:scattered(2))
}

test "a torn program only clears bits that it was asked to" (held: u8, byte: u8, tear: Tear) {
  var chip = Chip.new(small)
  chip.power_on_for(1, tear)
  with Flash = edit chip {
    Flash.program(0, [held])
    expect Flash.program(0, [byte]) fails PowerCut {}
  }

  expect (chip.image[0] & ~held) == 0
  expect (chip.image[0] & byte) == (held & byte)
}

test "a torn erase sets some of its sector's bits" {
  var chip = Chip.new(small)
  chip.power_on_for(1, :bits([0, 0x11]))
  with Flash = edit chip {
    Flash.program(0, [u8(0x03); 64])
    expect Flash.erase(1) fails PowerCut {}
  }

  expect chip.image == List.filled_by(64, i => if i == 33 { u8(0x13) } else { 0x03 })
  expect chip.erase_counts == [0, 1]
}

test "nothing works after a cut until the power is back" {
  var chip = Chip.new(small), found = [u8(0)]
  chip.power_on_for(2, :everything)
  with Flash = edit chip {
    Flash.program(0, [7])
    Flash.read(0, edit found)
    expect Flash.read(0, edit found) fails PowerCut {}
    expect Flash.program(0, [0]) fails PowerCut {}
    expect Flash.erase(0) fails PowerCut {}
  }

  chip.power_on()
  with Flash = edit chip { Flash.read(0, edit found) }
  expect found == [7] and chip.erase_counts == [0, 0]
}
