// What the queue needs from a flash chip. chip.stet has a simulated one.

pub module

// Each byte of an erased sector reads as this.
pub const erased_byte: u8 = 0xff

internal const min_sector_size = 32
internal const max_sector_count = 16_384

// A sector has to hold its own header and a record, whose size is stored in 16 bits.
pub type SectorSize = Int where min_sector_size <= it <= 65_536

// The queue keeps its place in one sector while it erases another, so it needs two. The upper limit
// makes a chip at most 1 GiB, which lets a report's id fit in an Int.
pub type SectorCount = Int where 2 <= it <= max_sector_count

pub data Geometry { sector_size: SectorSize, sector_count: SectorCount }

// The size of the whole chip, in bytes.
pub fn Geometry.size(self) -> Size { @sector_size * @sector_count }

// The power is off. A program or an erase that fails with this may have changed any of the bits
// that it was going to change.
pub data PowerCut {}

PowerCut is Shown {
  fn text(self) -> Text { "the flash chip has lost power" }
}

// The queue only gives a driver the address of a byte that's on the chip, and never runs past its
// end.
pub port Flash {
  geometry() readonly -> Geometry

  // Fills `into` with the bytes that start at `address`.
  read(address: Size, edit into: [u8]) fails PowerCut

  // Clears each bit that's 0 in `bytes`, and leaves the others as they are.
  program(address: Size, bytes: [u8]) keeps fails PowerCut

  // Sets every bit of a sector.
  erase(sector: Size) keeps fails PowerCut
}
