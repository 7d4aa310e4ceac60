// Helpers for proved.stet, each of which comes down to one real `append` on the simulated chip. One
// whose name ends in `_bytes` makes the call, and claims what it does to the chip's bytes. Its
// caller has the same name without that ending, and uses lemmas to say what those bytes mean.
//
//     proved.append
//       append_refused                                        there's no place for the report
//       append_to_newest     -> append_to_newest_bytes        it fits in the newest sector
//       append_to_new_turn   -> append_to_new_turn_bytes      it starts the next sector
//     proved.next_append_erases
//       append_without_erase -> append_without_erase_bytes    no erase is due

import ../chip { Chip }
import ../contents { Owed }
import ../flash { Flash, erased_byte }
import ../flashqueue { Queue, Refusal }
import ../layout
import ../ring { Place }
import ../sectors
import ./calls { about_calls, is_open, may_erase }
import ./stages { Plan }
import ./writes

pub fn append_refused(edit chip: Chip, edit queue: Queue, report: [u8]) -> Int {
  claim if not old queue.is_interrupted and (old queue).place_for(report.size) fails _ {
    fails Refusal(_) and chip.image == old chip.image and identical(queue, old queue)
  }

  with Flash = edit chip { queue.append(report) }
}

spec fn is_outcome(was: Chip, now: Chip, place: Place, bytes: [u8], is_accepted: Bool) -> Bool {
  report = Owed { turn: place.turn, offset: place.offset, bytes }
  writes.is_outcome(was.shape, was.image, now.image, report, is_accepted)
}

pub fn append_to_newest(edit chip: Chip, edit queue: Queue, report: [u8], place: Place) -> Int {
  spec applies =
    is_open(old chip, old queue) and (old queue).fits(report.size) and old queue.head == place

  claim if applies { is_outcome(old chip, chip, place, report, succeeds) }

  spec was = chip.image
  id = append_to_newest_bytes(edit chip, edit queue, report) catch problem {
    proof if applies { writes.record_in_newest(chip.shape, was, chip.image, report) }
    fail problem
  }

  proof if applies { writes.record_in_newest(chip.shape, was, chip.image, report) }
  id
}

// What `append` does to the chip's bytes, if the report fits in the newest sector.
fn append_to_newest_bytes(edit chip: Chip, edit queue: Queue, report: [u8]) -> Int {
  spec shape = old chip.shape
  spec head = old queue.head else ring.first_place(0)
  spec at = contents.start_of(shape, head.turn) + head.offset
  spec status_at = at + layout.record_status_at
  spec end = at + layout.record_header_size + report.size
  spec size_bytes = layout.record_header(u16.wrap(report.size))[..layout.record_status_at]
  spec applies = old queue.shape == shape
    and not old queue.is_interrupted
    and (old queue).fits(report.size)
    and contents.is_blank(contents.sector_of(shape, old chip.image, head.turn), head.offset)

  // It programs nothing over an earlier record, or in another sector.
  claim if applies { writes.agree_outside(old chip.image, chip.image, at, end) }

  // The record is torn in its size, torn in its report, or whole. These three are steps toward
  // that.
  claim if applies { layout.is_torn_from(chip.image[at..status_at], size_bytes) }
  claim if applies {
    chip.image[at..status_at] == size_bytes
      or writes.agree_outside(old chip.image, chip.image, at, status_at)
  }

  claim if applies {
    (chip.image[status_at] == layout.valid_status
        and chip.image[status_at + 1..end] == report
        and chip.image[at..status_at] == size_bytes)
      or (fails and chip.image[status_at] == erased_byte)
  }

  claim if applies {
    sector = contents.sector_of(shape, chip.image, head.turn)
    writes.has_record(sector, head.offset, report)
      or (fails and writes.has_torn_record(sector, head.offset, report))
  }

  with Flash = edit chip { queue.append(report) }
}

pub fn append_to_new_turn(edit chip: Chip, edit queue: Queue, report: [u8], place: Place) -> Int {
  spec applies = is_open(old chip, old queue)
    and not (old queue).fits(report.size)
    and (old queue).place_for(report.size) returns found
    and found == place

  claim Queue.append called
  claim about_calls() and if applies { is_outcome(old chip, chip, place, report, succeeds) }

  spec was = chip.image
  plan: ProofOnly<Plan> = proof_only(
    Plan {
      shape: chip.shape,
      released: writes.after_release(chip.shape, chip.image),
      turn: place.turn,
      lap: u32.wrap(place.turn / chip.shape.sector_count),
      report,
      size: u16.wrap(report.size),
    }
  )

  proof if applies { writes.release(chip.shape, chip.image) }
  id = append_to_new_turn_bytes(edit chip, edit queue, report, plan) catch problem {
    proof if applies { stages.outcome(plan, was, chip.image) }
    fail problem
  }

  proof if applies { stages.outcome(plan, was, chip.image) }
  id
}

// Whether this append has to start a sector, and this is its plan.
spec fn is_plan_for(plan: Plan, chip: Chip, queue: Queue, report: [u8]) -> Bool {
  queue.shape == chip.shape
    and not queue.is_interrupted
    and not queue.fits(report.size)
    and plan.shape == chip.shape
    and plan.report == report
    and plan.turn == queue.turn_for(report.size)
    and plan.starts_from(chip.image)
    and plan.is_at(plan.released, :released)
}

spec fn went_by_plan(plan: Plan, was: [u8], now: [u8], is_accepted: Bool) -> Bool {
  if is_accepted { plan.is_at(now, :valid) } else { now == was or plan.is_cut(now) }
}

// Each claim here is a step toward the last. One search for that is near the prover's limit.
fn append_to_new_turn_bytes(
  edit chip: Chip,
  edit queue: Queue,
  report: [u8],
  plan: ProofOnly<Plan>,
) -> Int {
  spec applies = is_plan_for(plan, old chip, old queue, report)

  // It reads only between the release and the erase, so the claim of `is_ready` applies.
  claim every ring.read_bytes(address, found) returned _ {
    if applies {
      address + found.size <= plan.released.size
        and found == plan.released[address..address + found.size]
    }
  }

  claim if applies
      and ring.reads_show(plan.shape, plan.released)
      and sectors.is_ready returned true {
    sector = contents.sector_of(plan.shape, plan.released, plan.turn)
    contents.is_ready_for(sector, plan.shape, plan.turn)
  }

  // If it was right to skip any erase, its writes take the sector through the stages.
  claim if applies and (not sectors.is_ready returned true or plan.is_at(plan.released, :ready)) {
    went_by_plan(plan, old chip.image, chip.image, succeeds)
  }

  claim Queue.append called
  claim about_calls() and if applies { went_by_plan(plan, old chip.image, chip.image, succeeds) }

  proof {
    if applies { stages.may_be_ready(plan) }
    unfold Queue.append
    unfold sectors.start_turn
    unfold sectors.release_for
    unfold ring.write_record
    unfold sectors.is_ready
    unfold ring.is_blank_from
    unfold ring.read_bytes
  }

  with Flash = edit chip { queue.append(report) }
}

// `append` only erases if `erase_ahead` would have.
pub fn append_without_erase(edit chip: Chip, edit queue: Queue, report: [u8]) -> Int {
  spec is_free = may_erase(old chip, old queue)
  spec is_due = is_free and not contents.is_next_ready(old chip.shape, old chip.image)

  claim Queue.append called
  claim about_calls()
    and if is_open(old chip, old queue) and not is_due {
      chip.erase_counts == old chip.erase_counts
    }

  released: ProofOnly<List<u8>> = proof_only(writes.after_release(chip.shape, chip.image))
  proof if is_open(chip, queue) and is_free { writes.release(chip.shape, chip.image) }
  append_without_erase_bytes(edit chip, edit queue, report, released)
}

// What `append` does to the chip's counts of erases.
fn append_without_erase_bytes(
  edit chip: Chip,
  edit queue: Queue,
  report: [u8],
  released: ProofOnly<List<u8>>,
) -> Int {
  spec shape = old chip.shape
  spec turn = (old queue).next_turn()
  spec applies =
    may_erase(old chip, old queue) and writes.is_released(shape, old chip.image, released, turn)
  spec is_ready = contents.is_ready_for(contents.sector_of(shape, released, turn), shape, turn)

  // It reads only between the release and the erase, so the claim of `is_ready` applies.
  claim every ring.read_bytes(address, found) returned _ {
    if applies {
      address + found.size <= released.size and found == released[address..address + found.size]
    }
  }

  claim sectors.is_ready returned false or chip.erase_counts == old chip.erase_counts
  claim if applies and ring.reads_show(shape, released) and sectors.is_ready returned false {
    not is_ready
  }

  claim Queue.append called
  claim about_calls() and if applies and is_ready { chip.erase_counts == old chip.erase_counts }
  claim if old queue.shape == shape and not may_erase(old chip, old queue) {
    chip.erase_counts == old chip.erase_counts
  }

  proof {
    unfold Queue.append
    unfold sectors.start_turn
    unfold sectors.release_for
    unfold ring.write_record
    unfold sectors.is_ready
    unfold ring.is_blank_from
    unfold ring.read_bytes
  }

  with Flash = edit chip { queue.append(report) }
}
