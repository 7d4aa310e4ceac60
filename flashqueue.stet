// A queue of reports that's kept on flash, and survives a power cut at any moment. This file has
// the types that a caller uses, and the rest is in its parts:
//
//     queue/single_calls.stet  open, max_report_size, append, oldest, mark_delivered, erase_ahead
//     queue/batch_calls.stet   read_batch, acknowledge
//     queue/errors.stet        what those calls fail with
//     queue/terms.stet         the words that their claims use

pub module

part queue/single_calls, queue/batch_calls, queue/errors, queue/terms

must only panic explicitly

import ./chip
import ./contents
import ./flash { Flash }
import ./layout { record_header_size, sector_header_size }
import ./ring { Place, Record, reads_show }
import ./scan
import ./sectors

pub type Chip = chip.Chip
pub type Tear = chip.Tear
pub type Geometry = flash.Geometry
pub type PowerCut = flash.PowerCut
pub type Unreadable = ring.Unreadable

// Ids grow from one report to the next, with gaps. A report keeps its id across restarts and no
// other gets it, unless the chip is erased or put back to an older image. So a receiver should only
// take a report for a repeat if it has kept that id with those bytes.
pub data Report { id: Int, bytes: List<u8> }

// A run of owed reports, in order. If it was read after an id that's owed, it follows that id, and
// a receiver has to ignore it unless it has kept that report.
pub data Batch { reports: List<Report>, follows: Int? }

pub type ReportLimit = Int where it >= 1

// This counts only the reports' own bytes.
pub type ByteLimit = Int where it >= 0

// This only remembers where things stand on the chip. Have one open for each chip, and always call
// it with that chip as the provider of Flash.
pub unique type Queue {
  internal readonly shape: Geometry,
  // Where the next record goes if it fits. It's none until a sector has been started.
  internal readonly head: Place? = none,
  // The oldest record that's owed.
  internal readonly tail: Record? = none,
  // How many reports are waiting to be delivered.
  pub readonly owed: Size = 0,
  // This is set before each write and cleared after it, so a failure leaves it set.
  internal readonly is_interrupted: Bool = false,
}
  where if tail is some(oldest) { head is some(next) and oldest.place.turn <= next.turn },
    if tail is some(oldest) { oldest.end().offset <= shape.sector_size },
    (tail is none) == (owed == 0)
  // A driver is only given addresses that are on the chip. This leaves out `open` and `oldest`,
  // which don't edit a queue, so they have claims of their own.
  claim every pub method {
    before Flash.read(address, into) { is_on_chip(old @shape, address, into.size) }
  }
  claim every pub method {
    before Flash.program(address, bytes) { is_on_chip(old @shape, address, bytes.size) }
  }
  claim every pub method {
    before Flash.erase(sector) { sector < old @shape.sector_count }
  }
