// A simulated flash chip, held in memory, whose power can be cut in the middle of any operation.

pub module

import random
import ./flash { Flash, Geometry, PowerCut, erased_byte }

// How much of a program or an erase gets done as the power fails.
pub type Tear =
  | nothing
  | everything
  // This many bytes from the start.
  | first_bytes(Size)
  // Each bit with an even chance, drawn from this seed.
  | scattered(Int)
  // The bits that are 1 in this mask, counted from the start. It does nothing past the mask's end.
  | bits(List<u8>)

// An outage that's due comes after that many more operations have finished.
type Power = on | due(Size, Tear) | off

pub type Chip {
  pub readonly shape: Geometry,
  // Every byte on the chip. Save these to keep the chip from one run to the next.
  pub readonly image: List<u8>,
  // How often each sector has been erased, including erases that were cut short.
  pub readonly erase_counts: List<Int>,
  power: Power = :on,
} where image.size == shape.size() and erase_counts.size == shape.sector_count

// Returns a chip that's fully erased.
pub fn Chip.new(shape: Geometry) -> Chip {
  Chip {
    shape,
    image: List.filled(shape.size(), erased_byte),
    erase_counts: List.filled(shape.sector_count, 0),
  }
}

// Returns a chip that holds a saved image, or none if the image isn't the chip's size.
pub fn Chip.from_image(shape: Geometry, take image: List<u8>) -> Chip? {
  if image.size != shape.size() { return none }
  Chip { shape, image, erase_counts: List.filled(shape.sector_count, 0) }
}

// Turns the power on, with no outage to come.
pub fn Chip.power_on(edit self) { @power = :on }

// Turns the power on for this many reads, programs and erases. The next one is torn, and it and all
// later ones fail until the power is turned on again.
pub fn Chip.power_on_for(edit self, operations: Size, take tear: Tear) {
  @power = :due(operations, tear)
}

// An address or a sector that's off the chip is a bug in the caller, and panics.
pub Chip is Flash {
  fn geometry(self) -> Geometry { @shape }

  fn read(edit self, address: Size, edit into: [u8]) {
    claim @image == old @image
    claim if succeeds { into == @image[address..address + into.size] }

    if address + into.size > @image.size { panic("a read goes past the end of the chip") }
    if @power.draw() is not none { fail PowerCut {} }
    into.copy_from(@image[address..address + into.size])
  }

  fn program(edit self, address: Size, bytes: [u8]) {
    claim is_programmed(old @image, @image, address, bytes, succeeds)

    end = address + bytes.size
    if end > @image.size { panic("a program goes past the end of the chip") }
    if @power.draw() is some(tear) {
      reached = tear.mask(bytes.size)
      clear_bits(edit @image[address..end], List.filled_by(bytes.size, i => bytes[i] | ~reached[i]))
      fail PowerCut {}
    }

    clear_bits(edit @image[address..end], bytes)
  }

  fn erase(edit self, sector: Size) {
    claim is_erased(old @shape, old @image, @image, sector, succeeds)
    claim if succeeds or @image != old @image {
      @erase_counts[sector] == (old @erase_counts)[sector] + 1
    }

    if sector >= @shape.sector_count { panic("an erase is past the end of the chip") }
    start = sector * @shape.sector_size
    end = start + @shape.sector_size
    cut = @power.draw()
    @erase_counts[sector] += 1
    if cut is some(tear) {
      set_bits(edit @image[start..end], tear.mask(@shape.sector_size))
      fail PowerCut {}
    }

    @image[start..end].fill(erased_byte)
  }
}

// No bit is ever set, and none is cleared that wasn't asked for, even if the power fails.
internal spec fn is_programmed(
  was: [u8],
  now: [u8],
  address: Int,
  bytes: [u8],
  is_whole: Bool,
) -> Bool {
  opaque

  now.size == was.size and every at, held in was {
    wanted = if address <= at < address + bytes.size { held & bytes[at - address] } else { held }
    if is_whole { now[at] == wanted } else { is_between(wanted, now[at], held) }
  }
}

// No bit is ever cleared, and none is set outside the sector, even if the power fails.
internal spec fn is_erased(
  shape: Geometry,
  was: [u8],
  now: [u8],
  sector: Int,
  is_whole: Bool,
) -> Bool {
  opaque

  now.size == was.size and every at, held in was {
    is_inside = sector * shape.sector_size <= at < (sector + 1) * shape.sector_size
    wanted = if is_inside { 0xff } else { held }
    if is_whole { now[at] == wanted } else { is_between(held, now[at], wanted) }
  }
}

// Whether `byte` has every 1 of `low`, and no 1 that `high` lacks.
spec fn is_between(low: u8, byte: u8, high: u8) -> Bool {
  (low & byte) == low and (byte & high) == byte
}

// Accounts for one operation. Returns how it's torn, if the power fails during it.
fn Power.draw(edit self) -> Tear? {
  match edit self {
    :on => none
    :off => fail PowerCut {}
    :due(operations, _) if operations > 0 => {
      operations -= 1
      none
    }
    :due(_, tear) => {
      last = copy tear
      self = :off
      last
    }
  }
}

// Returns `size` bytes, with a 1 for each bit that the torn operation reaches.
fn Tear.mask(self, size: Size) -> List<u8> {
  claim result.size == size

  match self {
    :nothing => List.filled(size, 0)
    :everything => List.filled(size, 0xff)
    :first_bytes(count) => List.filled_by(size, i => if i < count { 0xff } else { 0 })
    :bits(mask) => List.filled_by(size, i => if i < mask.size { mask[i] } else { 0 })
    :scattered(seed) => {
      var rng = random.new(seed)
      rng.bytes(size)
    }
  }
}

fn clear_bits(edit cells: [u8], bytes: [u8]) {
  require cells.size == bytes.size

  for i, byte in bytes { cells[i] &= byte }
}

fn set_bits(edit cells: [u8], mask: [u8]) {
  require cells.size == mask.size

  for i, bits in mask { cells[i] |= bits }
}
