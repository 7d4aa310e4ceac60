// The queue's main rules, proved of the real calls on the simulated chip, wherever its power is
// cut.

import ./chip { Chip }
import ./contents { Owed }
import ./flash { Flash, PowerCut }
import ./flashqueue { Queue, Report }
import ./ring

spec fn owed(chip: Chip) -> [Owed] { contents.all_owed(chip.shape, chip.image) }

spec fn is_sound(chip: Chip) -> Bool { contents.is_sound(chip.shape, chip.image) }

pub fn open(edit chip: Chip) -> Queue {
  claim chip.image == old chip.image

  // This meets the condition of the claims in ring.stet.
  claim every ring.read_bytes(address, found) returned _ {
    address + found.size <= old chip.image.size
      and found == (old chip.image)[address..address + found.size]
  }

  // The queue learns what the chip holds, and only a power cut keeps it from opening a sound chip.
  claim if succeeds { result.matches(chip.shape, chip.image) }
  claim if is_sound(chip) { succeeds or fails PowerCut(_) }

  with Flash = edit chip { Queue.open() }
}

pub fn oldest(edit chip: Chip, queue: Queue) -> Report? {
  proved require queue.matches(chip.shape, chip.image)

  claim chip.image == old chip.image
  claim succeeds or fails PowerCut(_)

  // What's offered is the first report that the chip owes, with its own id and bytes.
  claim if succeeds {
    if owed(old chip).first() is some(first) {
      result is some(report) and report.id == first.id(chip.shape) and report.bytes == first.bytes
    } else {
      result is none
    }
  }

  proof contents.locate_oldest(chip.shape, chip.image)
  with Flash = edit chip { queue.oldest() }
}
