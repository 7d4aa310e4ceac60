// The failures of the queue's calls, apart from flash.stet's PowerCut and ring.stet's Unreadable.

part of flashqueue

// Why a report wasn't accepted. Nothing was written.
pub type Refusal = full | too_large | worn_out

Refusal is Shown {
  fn text(self) -> Text {
    match self {
      :full => "the queue is full of reports that haven't been delivered"
      :too_large => "the report doesn't fit in a sector"
      :worn_out => "the ring has been around 2^32 times, which is all that a header can count"
    }
  }
}

// Reports are marked delivered in order, and this id came too soon or was never given out.
pub data NotOldest { id: Int }

NotOldest is Shown {
  fn text(self) -> Text { "{@id} isn't the id of the oldest report that's owed" }
}

// This isn't an owed report's id, or an old one that `mark_delivered` would let by as a repeat.
pub data UnknownId { id: Int }

UnknownId is Shown {
  fn text(self) -> Text { "{@id} isn't the id of a report that's owed, or an old id" }
}

// The report that a batch would start with is larger than the byte limit by itself.
pub data OverLimit { id: Int, size: Size }

OverLimit is Shown {
  fn text(self) -> Text {
    "report {@id} has {@size} bytes, which is over the batch's limit"
  }
}

// An acknowledgment's first id is larger than its last.
pub data Reversed { first: Int, last: Int }

Reversed is Shown {
  fn text(self) -> Text { "a batch can't start at {@first} and end at {@last}" }
}

// An acknowledgment is good, but came before that of an earlier report. Send again from the oldest.
pub data EarlierOwed { oldest: Int }

EarlierOwed is Shown {
  fn text(self) -> Text { "report {@oldest} comes before the batch, and is still owed" }
}

// An earlier call failed partway, so this queue may not match the chip. Open a new one.
pub data MustReopen {}

MustReopen is Shown {
  fn text(self) -> Text { "the queue was interrupted, and has to be opened again" }
}
