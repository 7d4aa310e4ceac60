// The queue's main rules, proved of its real calls on the simulated chip. The chip may have any
// outage staged, so they hold wherever the power is cut, and whichever bits the cut tears. Each
// call is given a sound chip and a queue that matches it, which is what `is_open` says.
//
// `about_calls()` is always true, and only steers the prover. The rule is what comes after it.
// proofs/README.md is a map of the proofs.

import ./chip { Chip }
import ./contents { Owed }
import ./flash { Flash, Geometry, PowerCut }
import ./flashqueue { Queue, Refusal, Report }
import ./proofs/appends
import ./proofs/calls { about_calls }
import ./proofs/writes
import ./ring

pub spec fn owed(chip: Chip) -> [Owed] { contents.all_owed(chip.shape, chip.image) }

pub spec fn is_sound(chip: Chip) -> Bool { contents.is_sound(chip.shape, chip.image) }

pub spec fn next_id(chip: Chip) -> Int { contents.next_id(chip.shape, chip.image) }

// A new chip is sound and owes nothing. Each call below keeps it sound.
pub fn new_chip(shape: Geometry) -> Chip {
  claim is_sound(result) and owed(result).size == 0 and next_id(result) == 0

  chip = Chip.new(shape)
  proof writes.erased_chip(shape, chip.image)
  chip
}

// A chip's reports are in the order of their ids, and the next report's id is past them all.
pub proof fn ids_grow(chip: Chip) {
  claim contents.ids_grow(chip.shape, owed(chip), 0, next_id(chip))

  contents.order_on_chip(chip.shape, chip.image)
}

pub fn open(edit chip: Chip) -> Queue {
  claim chip.shape == old chip.shape and chip.image == old chip.image
  claim ring.reads_show(old chip.shape, old chip.image)

  // The queue learns what the chip holds, and only a power cut keeps it from opening a sound chip.
  claim about_calls() and if succeeds { result.matches(chip.shape, chip.image) }
  claim about_calls() and if is_sound(chip) { succeeds or fails PowerCut(_) }

  // No other chip opens, so the claims below cover every queue that a caller can get.
  claim about_calls() and if succeeds { is_sound(chip) }

  calls.open(edit chip)
}

// The chip's image was written with `own`, and is opened with the chip's geometry.
pub fn open_written_with(edit chip: Chip, own: Geometry) -> Queue {
  spec holds_queue =
    contents.is_sound(own, old chip.image) and contents.newest(own, old chip.image) >= 0

  claim ring.reads_show(old chip.shape, old chip.image)

  // A queue only opens with another geometry if its bytes imitate a header of that geometry, where
  // one of that geometry's sectors starts.
  claim about_calls()
    and if succeeds and holds_queue and own != chip.shape {
      any sector in 0..chip.shape.sector_count {
        contents.lap_of(chip.shape, contents.sector_of(chip.shape, chip.image, sector)) >= 0
      }
    }

  proof if holds_queue and own != chip.shape { contents.queue_shows(own, chip.shape, chip.image) }
  open(edit chip)
}

pub fn oldest(edit chip: Chip, queue: Queue) -> Report? {
  spec is_open = calls.is_open(old chip, queue)

  claim chip.image == old chip.image
  claim if is_open { succeeds or fails PowerCut(_) }

  // What's offered is the first report that the chip owes, with its own id and bytes.
  claim if is_open and succeeds {
    if owed(old chip).first() is some(first) {
      result is some(report) and report.id == first.id(chip.shape) and report.bytes == first.bytes
    } else {
      result is none
    }
  }

  prove if owed(chip).size > 0 { contents.is_located(chip.shape, chip.image, 0) } by {
    contents.locate_all(chip.shape, chip.image)
  }

  with Flash = edit chip { queue.oldest() }
}

pub fn mark_delivered(edit chip: Chip, edit queue: Queue, id: Int) {
  spec is_open = calls.is_open(old chip, old queue)
  spec was = owed(old chip)
  spec is_oldest = was.size > 0 and id == was[0].id(old chip.shape)

  claim if is_open { is_sound(chip) and next_id(chip) == next_id(old chip) }

  // Only the oldest report's id changes the chip. That report goes, unless a cut comes first, and
  // all the others stay as they were.
  claim if is_open and not is_oldest { chip.image == old chip.image }
  claim if is_open and is_oldest {
    owed(chip) == was[1..] or (fails PowerCut(_) and owed(chip) == was)
  }

  // Whatever it reads, it reads from the chip as it is once the report has been marked.
  claim if is_open {
    ring.reads_show(old chip.shape, writes.after_delivery(old chip.shape, old chip.image))
  }

  claim about_calls() and if is_open and is_oldest { succeeds or fails PowerCut(_) }
  claim about_calls() and if is_open { fails PowerCut(_) or queue.matches(chip.shape, chip.image) }

  prove if is_open { is_oldest == queue.is_oldest(id) }
  marked: ProofOnly<List<u8>> = proof_only(writes.after_delivery(chip.shape, chip.image))
  proof if is_open and is_oldest {
    writes.delivery(chip.shape, chip.image)
    prove calls.is_marked(queue, chip.image, marked)
  }

  calls.mark_delivered(edit chip, edit queue, id, marked)
}

// Whether a chip owes what it did before and then this report, under an id that's never been used.
spec fn has_added(was: Chip, now: Chip, bytes: [u8]) -> Bool {
  owed(now).last() is some(added)
    and owed(now) == owed(was) + [added]
    and added.bytes == bytes
    and next_id(was) <= added.id(now.shape) < next_id(now)
}

pub fn append(edit chip: Chip, edit queue: Queue, report: [u8]) -> Int {
  spec is_open = calls.is_open(old chip, old queue)
  spec shape = old chip.shape
  spec was = owed(old chip)

  claim Queue.append called
  claim about_calls() and if is_open { is_sound(chip) and next_id(old chip) <= next_id(chip) }

  // An accepted report goes after the others. After a cut, it's there whole or not at all.
  claim about_calls()
    and if is_open {
      if succeeds {
        has_added(old chip, chip, report) and result == owed(chip)[was.size].id(shape)
      } else if fails PowerCut(_) {
        has_added(old chip, chip, report) or owed(chip) == was
      } else {
        fails Refusal(_) and chip.image == old chip.image
      }
    }

  claim about_calls() and if is_open { fails PowerCut(_) or queue.matches(chip.shape, chip.image) }

  // No sector is erased while the chip has an owed report in it.
  claim before Flash.erase(sector) {
    if is_open {
      every other in was { other.turn % shape.sector_count != sector }
    }
  }

  proof contents.order_on_chip(chip.shape, chip.image)

  // Each of these three cases just calls `queue.append(report)`.
  place = queue.place_for(report.size) catch _ {
    return appends.append_refused(edit chip, edit queue, report)
  }

  if place.turn == queue.head?.turn {
    appends.append_to_newest(edit chip, edit queue, report, place)
  } else {
    appends.append_to_new_turn(edit chip, edit queue, report, place)
  }
}

// Whether an append could start the next sector without erasing it.
spec fn is_next_ready(chip: Chip) -> Bool { contents.is_next_ready(chip.shape, chip.image) }

// Whether the next sector is on a lap that a header can count, and the oldest report has left it.
spec fn is_next_free(chip: Chip) -> Bool {
  turn = contents.newest(chip.shape, chip.image) + 1
  turn < (1 << 32) * chip.shape.sector_count
    and if owed(chip).first() is some(oldest) { oldest.turn > turn - chip.shape.sector_count }
}

pub fn erase_ahead(edit chip: Chip, edit queue: Queue) -> Bool {
  spec is_open = calls.is_open(old chip, old queue)

  claim Queue.erase_ahead called

  // Wherever it's cut, no report is lost, changed or brought back, and no id is skipped.
  claim if is_open {
    is_sound(chip) and owed(chip) == owed(old chip) and next_id(chip) == next_id(old chip)
  }

  claim about_calls()
    and if is_open {
      fails PowerCut(_) or (succeeds and queue.matches(chip.shape, chip.image))
    }

  // It erases just if the next sector is free and isn't ready, and then that sector is ready.
  claim about_calls()
    and if is_open and succeeds {
      result == (is_next_free(old chip) and not is_next_ready(old chip))
        and if result { is_next_ready(chip) } else { chip.image == old chip.image }
    }

  prove if is_open { is_next_free(chip) == calls.may_erase(chip, queue) }
  calls.erase_ahead(edit chip, edit queue)
}

// An append that comes straight after `erase_ahead` never erases, even with a restart between them.
pub fn next_append_erases(
  edit chip: Chip,
  edit queue: Queue,
  restarts: Bool,
  report: [u8],
) -> Bool {
  claim if succeeds { Queue.append called }
  claim about_calls() and if succeeds and calls.is_open(old chip, old queue) { not result }

  _ = erase_ahead(edit chip, edit queue)
  if restarts { queue = open(edit chip) }
  erases_before = copy chip.erase_counts
  prove if calls.is_open(chip, queue) { is_next_free(chip) == calls.may_erase(chip, queue) }
  _ = appends.append_without_erase(edit chip, edit queue, report) catch _ {}
  chip.erase_counts != erases_before
}
