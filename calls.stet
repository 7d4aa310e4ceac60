// Helpers for proved.stet. All that each does is make one real call of the queue on the simulated
// chip. Their claims take it a step at a time from the chip's bytes to the reports that it owes.

import ./chip { Chip }
import ./contents { Owed }
import ./flash { Flash, PowerCut }
import ./flashqueue { Queue, Refusal }
import ./layout
import ./ring { Place }
import ./stages { Plan }
import ./writes

pub fn open(edit chip: Chip) -> Queue {
  // This meets the condition of the claims in ring.stet.
  claim every ring.read_bytes(address, found) returned _ {
    address + found.size <= old chip.image.size
      and found == (old chip.image)[address..address + found.size]
  }

  proof {
    unfold Queue.open
    unfold Queue.scan
    unfold ring.find_span
    unfold ring.check_headers
    unfold ring.sector_state_of
    unfold ring.next_owed
    unfold ring.record_state_at
    unfold ring.is_blank_from
    unfold ring.read_bytes
  }

  with Flash = edit chip { Queue.open() }
}

// Whether `marked` is `was` with the queue's oldest record changed from valid to delivered.
pub spec fn is_marked(queue: Queue, was: [u8], marked: [u8]) -> Bool {
  tail = queue.tail else return false
  at = tail.place.address(queue.shape) + layout.record_status_at
  was.get(at) == layout.valid_status and marked == was.with_item_at(at, layout.delivered_status)
}

// What `mark_delivered` does to the chip's bytes.
pub fn mark_delivered(edit chip: Chip, edit queue: Queue, id: Int, marked: ProofOnly<List<u8>>) {
  proved require not queue.is_interrupted
  proved require if queue.is_oldest(id) { is_marked(queue, chip.image, marked) }

  // It reads only after it has written. This meets the condition of the claims in ring.stet.
  claim every ring.read_bytes(address, found) returned _ {
    address + found.size <= marked.size and found == marked[address..address + found.size]
  }

  claim if not (old queue).is_oldest(id) { chip.image == old chip.image }
  claim if (old queue).is_oldest(id) and not fails PowerCut(_) { chip.image == marked }
  claim chip.image == marked or chip.image == old chip.image

  proof {
    unfold Queue.mark_delivered
    unfold ring.next_owed
    unfold ring.record_state_at
    unfold ring.read_bytes
  }

  with Flash = edit chip { queue.mark_delivered(id) }
}

pub fn append_refused(edit chip: Chip, edit queue: Queue, report: [u8]) -> Int {
  proved require not queue.is_interrupted, queue.place_for(report.size) fails _

  claim fails Refusal(_) and chip.image == old chip.image and identical(queue, old queue)

  with Flash = edit chip { queue.append(report) }
}

spec fn is_outcome(was: Chip, now: Chip, place: Place, bytes: [u8], is_accepted: Bool) -> Bool {
  report = Owed { turn: place.turn, offset: place.offset, bytes }
  writes.is_outcome(was.shape, was.image, now.image, report, is_accepted)
}

pub fn append_to_newest(edit chip: Chip, edit queue: Queue, report: [u8], place: Place) -> Int {
  proved require contents.is_sound(chip.shape, chip.image), queue.matches(chip.shape, chip.image)
  proved require queue.fits(report.size), queue.head == place

  claim is_outcome(old chip, chip, place, report, succeeds)

  spec was = chip.image
  id = append_bytes(edit chip, edit queue, report) catch problem {
    proof writes.record_in_newest(chip.shape, was, chip.image, report)
    fail problem
  }

  proof writes.record_in_newest(chip.shape, was, chip.image, report)
  id
}

// What `append` does to the chip's bytes, if the report fits in the newest sector.
fn append_bytes(edit chip: Chip, edit queue: Queue, report: [u8]) -> Int {
  spec shape = old chip.shape
  spec head = old queue.head else ring.first_place(0)
  spec start = contents.start_of(shape, head.turn)

  proved require queue.shape == shape, not queue.is_interrupted, queue.fits(report.size)
  proved require contents.is_blank(contents.sector_of(shape, chip.image, head.turn), head.offset)

  claim writes.agree_outside(
    old chip.image,
    chip.image,
    start + head.offset,
    start + shape.sector_size,
  )
  claim writes.has_record(contents.sector_of(shape, chip.image, head.turn), head.offset, report)
    or (fails
      and writes.has_torn_record(
        contents.sector_of(shape, chip.image, head.turn),
        head.offset,
        report,
      ))

  with Flash = edit chip { queue.append(report) }
}

pub fn append_to_new_turn(edit chip: Chip, edit queue: Queue, report: [u8], place: Place) -> Int {
  proved require contents.is_sound(chip.shape, chip.image), queue.matches(chip.shape, chip.image)
  proved require not queue.fits(report.size),
    queue.place_for(report.size) returns found and found == place

  claim Queue.append called and is_outcome(old chip, chip, place, report, succeeds)

  spec was = chip.image
  plan: ProofOnly<Plan> = proof_only(
    Plan {
      shape: chip.shape,
      released: writes.after_release(chip.shape, chip.image),
      turn: place.turn,
      lap: u32(place.turn / chip.shape.sector_count),
      report,
      size: u16(report.size),
    }
  )

  proof writes.release(chip.shape, chip.image)
  id = append_in_stages(edit chip, edit queue, report, plan) catch problem {
    proof stages.outcome(plan, was, chip.image)
    fail problem
  }

  proof stages.outcome(plan, was, chip.image)
  id
}

// Whether this append has to start a sector, and this is its plan.
spec fn is_plan_for(plan: Plan, chip: Chip, queue: Queue, report: [u8]) -> Bool {
  queue.shape == chip.shape
    and not queue.is_interrupted
    and not queue.fits(report.size)
    and plan.shape == chip.shape
    and plan.report == report
    and plan.turn == queue.turn_for(report.size)
    and plan.starts_from(chip.image)
    and plan.is_at(plan.released, :released)
}

// Each claim here is a step toward the last. One search for that is near the prover's limit.
fn append_in_stages(
  edit chip: Chip,
  edit queue: Queue,
  report: [u8],
  plan: ProofOnly<Plan>,
) -> Int {
  proved require is_plan_for(plan, chip, queue, report)

  // It reads only between the release and the erase, so the claim of `is_ready` applies.
  claim every ring.read_bytes(address, found) returned _ {
    address + found.size <= plan.released.size
      and found == plan.released[address..address + found.size]
  }

  claim if ring.reads_show(plan.shape, plan.released) and ring.is_ready returned true {
    sector = contents.sector_of(plan.shape, plan.released, plan.turn)
    contents.is_ready_for(sector, plan.shape, plan.turn)
  }

  // If it was right to skip any erase, its writes take the sector through the stages.
  claim if not ring.is_ready returned true or plan.is_at(plan.released, :ready) {
    if succeeds {
      plan.is_at(chip.image, :valid)
    } else {
      chip.image == old chip.image or plan.is_cut(chip.image)
    }
  }

  claim Queue.append called
    and if succeeds {
      plan.is_at(chip.image, :valid)
    } else {
      chip.image == old chip.image or plan.is_cut(chip.image)
    }

  proof {
    stages.may_be_ready(plan)
    unfold Queue.append
    unfold ring.start_turn
    unfold ring.write_record
    unfold ring.is_ready
    unfold ring.is_blank_from
    unfold ring.read_bytes
  }

  with Flash = edit chip { queue.append(report) }
}
