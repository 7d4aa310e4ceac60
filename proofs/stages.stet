// Lemmas for proved.stet: the stages that a sector goes through as `append` starts it, and what a
// cut in each leaves. The prover applies them to each program and erase that the real code makes.

import ../chip { is_erased, is_programmed }
import ../contents { header_of, is_blank, sector_of, start_of }
import ../flash { Geometry }
import ../layout { record_header_size, record_status_at, sector_header_size }
import ./writes { changes_only, has_record, has_torn_record }

const report_at = sector_header_size + record_header_size

pub spec data Plan {
  shape: Geometry,
  // The chip's image once the sector has been released.
  released: List<u8>,
  turn: Int,
  lap: u32,
  report: List<u8>,
  size: u16,
}

pub spec type Stage = released | ready | started | sized | filled | valid

spec fn Plan.is_possible(self) -> Bool {
  @lap == @turn / @shape.sector_count
    and @size == @report.size
    and report_at + @size <= @shape.sector_size
}

pub spec fn Plan.is_at(self, image: [u8], stage: Stage) -> Bool {
  opaque

  claim if result {
    @is_possible() and @turn >= 0 and @released.size == @shape.size()
  }

  sector = sector_of(@shape, image, @turn)
  header = layout.sector_header(@shape, @lap)
  is_started = header_of(sector) == header
  is_sized = is_started
    and sector[sector_header_size..report_at] == layout.record_header(@size)
    and is_blank(sector, report_at + @size)
  @is_possible() and changes_only(@shape, @released, image, @turn) and match stage {
    :released => image == @released
    :ready =>
      layout.is_torn_from(header_of(sector), header) and is_blank(sector, sector_header_size)
    :started => is_started and is_blank(sector, sector_header_size)
    :sized => is_sized and is_blank(sector, report_at)
    :filled => is_sized and sector[report_at..report_at + @size] == @report
    :valid => is_started and has_record(sector, sector_header_size, @report)
  }
}

pub spec fn Plan.starts_from(self, image: [u8]) -> Bool {
  opaque

  claim if result and @turn < @shape.sector_count { image == @released }

  writes.is_released(@shape, image, @released, @turn)
}

// Whether a cut at some point after the release could leave this image.
pub spec fn Plan.is_cut(self, image: [u8]) -> Bool {
  opaque

  sector = sector_of(@shape, image, @turn)
  changes_only(@shape, @released, image, @turn)
    and (writes.is_half_started(@shape, sector_of(@shape, @released, @turn), sector, @lap)
      or (header_of(sector) == layout.sector_header(@shape, @lap)
        and (has_record(sector, sector_header_size, @report)
          or has_torn_record(sector, sector_header_size, @report))))
}

// A release clears one bit, so it's done or it isn't.
pub proof fn releasing(plan: Plan, was: [u8], now: [u8], at: Int, bytes: [u8], is_whole: Bool) {
  about plan.starts_from(was), is_programmed(was, now, at, bytes, is_whole)

  require plan.starts_from(was), is_programmed(was, now, at, bytes, is_whole)
  require plan.turn >= plan.shape.sector_count,
    at == writes.release_address(plan.shape, plan.turn - 1)
  require bytes.size == 1, bytes[0] == layout.next_released_status

  claim now == plan.released or (not is_whole and now == was)
}

// A sector that can take its header as it is needs no erase.
pub proof fn may_be_ready(plan: Plan) {
  require plan.is_at(plan.released, :released)

  spec sector = sector_of(plan.shape, plan.released, plan.turn)

  claim plan.is_cut(plan.released)
  claim if contents.is_ready_for(sector, plan.shape, plan.turn) {
    plan.is_at(plan.released, :ready)
  }
}

pub proof fn erasing(
  plan: Plan,
  shape: Geometry,
  was: [u8],
  now: [u8],
  sector: Int,
  is_whole: Bool,
) {
  about plan.is_at(plan.released, :released), is_erased(shape, was, now, sector, is_whole)

  require plan.is_at(plan.released, :released), is_erased(shape, was, now, sector, is_whole)
  require was == plan.released, shape == plan.shape, sector == plan.turn % shape.sector_count

  claim if is_whole { plan.is_at(now, :ready) } else { plan.is_cut(now) }

  prove changes_only(shape, was, now, plan.turn)
}

// A program within a sector is a program of that sector's bytes, and of no others.
proof fn programming(plan: Plan, was: [u8], now: [u8], offset: Int, bytes: [u8], is_whole: Bool) {
  spec shape = plan.shape

  require changes_only(shape, plan.released, was, plan.turn)
  require is_programmed(was, now, start_of(shape, plan.turn) + offset, bytes, is_whole)
  require 0 <= offset, offset + bytes.size <= shape.sector_size

  claim changes_only(shape, plan.released, now, plan.turn)
  claim is_programmed(
    sector_of(shape, was, plan.turn),
    sector_of(shape, now, plan.turn),
    offset,
    bytes,
    is_whole,
  )
  claim writes.agree_outside(
    sector_of(shape, was, plan.turn),
    sector_of(shape, now, plan.turn),
    offset,
    offset + bytes.size,
  )
  claim if offset >= sector_header_size {
    header_of(sector_of(shape, now, plan.turn)) == header_of(sector_of(shape, was, plan.turn))
  }
}

pub proof fn writing_the_header(
  plan: Plan,
  was: [u8],
  now: [u8],
  at: Int,
  bytes: [u8],
  is_whole: Bool,
) {
  about plan.is_at(was, :ready), is_programmed(was, now, at, bytes, is_whole)

  require plan.is_at(was, :ready), is_programmed(was, now, at, bytes, is_whole)
  require at == start_of(plan.shape, plan.turn)
  require contents.is_header_for(bytes, plan.shape, plan.turn)

  claim if is_whole { plan.is_at(now, :started) } else { plan.is_cut(now) }

  programming(plan, was, now, 0, bytes, is_whole)
}

pub proof fn writing_the_size(
  plan: Plan,
  was: [u8],
  now: [u8],
  at: Int,
  bytes: [u8],
  is_whole: Bool,
) {
  about plan.is_at(was, :started), is_programmed(was, now, at, bytes, is_whole)

  require plan.is_at(was, :started), is_programmed(was, now, at, bytes, is_whole)
  require at == start_of(plan.shape, plan.turn) + sector_header_size
  require bytes == layout.record_header(plan.size)

  claim if is_whole { plan.is_at(now, :sized) } else { plan.is_cut(now) }
  claim if is_whole and plan.size == 0 { plan.is_at(now, :filled) }

  programming(plan, was, now, sector_header_size, bytes, is_whole)
}

pub proof fn writing_the_report(
  plan: Plan,
  was: [u8],
  now: [u8],
  at: Int,
  bytes: [u8],
  is_whole: Bool,
) {
  about plan.is_at(was, :sized), is_programmed(was, now, at, bytes, is_whole)

  require plan.is_at(was, :sized), is_programmed(was, now, at, bytes, is_whole)
  require at == start_of(plan.shape, plan.turn) + report_at
  require bytes == plan.report

  claim if is_whole { plan.is_at(now, :filled) } else { plan.is_cut(now) }

  programming(plan, was, now, report_at, bytes, is_whole)
}

pub proof fn marking_it_valid(
  plan: Plan,
  was: [u8],
  now: [u8],
  at: Int,
  bytes: [u8],
  is_whole: Bool,
) {
  about plan.is_at(was, :filled), is_programmed(was, now, at, bytes, is_whole)

  require plan.is_at(was, :filled), is_programmed(was, now, at, bytes, is_whole)
  require at == start_of(plan.shape, plan.turn) + sector_header_size + record_status_at
  require bytes.size == 1, bytes[0] == layout.valid_status

  claim if is_whole { plan.is_at(now, :valid) } else { plan.is_cut(now) }

  programming(plan, was, now, sector_header_size + record_status_at, bytes, is_whole)
}

// What the last stage means for the chip's reports, and what a cut does.
pub proof fn outcome(plan: Plan, was: [u8], now: [u8]) {
  spec shape = plan.shape
  spec owed = contents.all_owed(shape, was)
  spec report = contents.Owed { turn: plan.turn, offset: sector_header_size, bytes: plan.report }

  require contents.is_sound(shape, was), plan.turn == contents.newest(shape, was) + 1
  require owed.size == 0 or owed[0].turn > plan.turn - shape.sector_count
  require plan.released == writes.after_release(shape, was), plan.is_at(plan.released, :released)

  claim if plan.is_at(now, :valid) { writes.is_outcome(shape, was, now, report, true) }
  claim if plan.is_cut(now) { writes.is_outcome(shape, was, now, report, false) }

  writes.release(shape, was)
  (sector_was, sector_now) =
    (sector_of(shape, plan.released, plan.turn), sector_of(shape, now, plan.turn))
  if plan.is_at(now, :valid) {
    writes.record_in_new_turn(shape, plan.released, now, plan.lap, plan.report)
  }

  if plan.is_cut(now) {
    if writes.is_half_started(shape, sector_was, sector_now, plan.lap) {
      writes.half_started_turn(shape, plan.released, now, plan.lap)
    } else {
      writes.record_in_new_turn(shape, plan.released, now, plan.lap, plan.report)
    }
  }
}
