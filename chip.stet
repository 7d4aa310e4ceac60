// A simulated flash chip, held in memory.

pub module

import ./flash { Flash, Geometry, PowerCut, erased_byte }

pub type Chip {
  pub readonly shape: Geometry,
  // Every byte on the chip. Save these to keep the chip from one run to the next.
  pub readonly image: List<u8>,
  // How often each sector has been erased.
  pub readonly erase_counts: List<Int>,
} where image.size == shape.size() and erase_counts.size == shape.sector_count

// Returns a chip that's fully erased.
pub fn Chip.new(shape: Geometry) -> Chip {
  Chip {
    shape,
    image: List.filled(shape.size(), erased_byte),
    erase_counts: List.filled(shape.sector_count, 0),
  }
}

// Returns a chip that holds a saved image, or none if the image isn't the chip's size.
pub fn Chip.from_image(shape: Geometry, take image: List<u8>) -> Chip? {
  if image.size != shape.size() { return none }
  Chip { shape, image, erase_counts: List.filled(shape.sector_count, 0) }
}

// An address or a sector that's off the chip is a bug in the caller, and panics.
pub Chip is Flash {
  fn geometry(self) -> Geometry { @shape }

  fn read(self, address: Size, edit into: [u8]) {
    into.copy_from(@image[address..address + into.size])
  }

  fn program(edit self, address: Size, bytes: [u8]) {
    clear_bits(edit @image[address..address + bytes.size], bytes)
  }

  fn erase(edit self, sector: Size) {
    @erase_counts[sector] += 1
    start = sector * @shape.sector_size
    @image[start..start + @shape.sector_size].fill(erased_byte)
  }
}

fn clear_bits(edit cells: [u8], bytes: [u8]) {
  require cells.size == bytes.size

  for i, byte in bytes { cells[i] &= byte }
}
