// Prints each kind of failure.

import flashqueue {
  EarlierOwed, MustReopen, NotOldest, OverLimit, PowerCut, Refusal, Reversed, UnknownId, Unreadable,
}

test "a caller can print what went wrong" {
  expect "{PowerCut {}}" == "the flash chip has lost power"
  expect "{MustReopen {}}" == "the queue was interrupted, and has to be opened again"
  expect "{Refusal.full}" == "the queue is full of reports that haven't been delivered"
  expect "{Refusal.too_large}" == "the report doesn't fit in a sector"
  expect "{NotOldest { id: 85 }}" == "85 isn't the id of the oldest report that's owed"
}

test "a caller can print why a chip didn't open" {
  expect "{Unreadable.damaged_at(64)}" == "the queue is damaged at address 64"
  expect "{Unreadable.other_geometry}"
    == "the queue was written with another sector size or sector count"
}

test "a caller can print why a batch was refused" {
  expect "{UnknownId { id: 37 }}" == "37 isn't the id of a report that's owed, or an old id"
  expect "{OverLimit { id: 85, size: 20 }}"
    == "report 85 has 20 bytes, which is over the batch's limit"
  expect "{Reversed { first: 36, last: 21 }}" == "a batch can't start at 36 and end at 21"
  expect "{EarlierOwed { oldest: 21 }}" == "report 21 comes before the batch, and is still owed"
}
