// The words in which the queue's claims speak of an open queue and its calls. Those for a chip's
// bytes are in contents.stet. Nothing here is ever built or run. Some of them, such as `fits`, look
// like the code that they check, and are kept apart so that one slip can't change both.

part of flashqueue

// Whether an address is that of a byte on the chip, and this many bytes from it are there too.
spec fn is_on_chip(shape: Geometry, address: Int, size: Int) -> Bool {
  0 <= address < shape.size() and address + size <= shape.size()
}

spec fn wrote_nothing() -> Bool { Flash.program never called and Flash.erase never called }

spec fn chip_lost_power() -> Bool {
  Flash.read failed PowerCut or Flash.program failed PowerCut or Flash.erase failed PowerCut
}

// Whether a sector is among those from the oldest owed report to the newest record.
spec fn Queue.is_using(self, sector: Int) -> Bool {
  @tail is some(tail)
    and @head is some(head)
    and any turn in tail.place.turn..=head.turn { turn % @shape.sector_count == sector }
}

// Whether what this queue remembers is what a chip with this image holds.
internal spec fn Queue.matches(self, shape: Geometry, image: [u8]) -> Bool {
  last = contents.newest(shape, image)
  owed = contents.all_owed(shape, image)
  free = contents.free_at(contents.sector_of(shape, image, last))
  @shape == shape
    and not @is_interrupted
    and @owed == owed.size
    and @starts_like(owed)
    and if @head is some(head) { head.turn == last and head.offset == free } else { last == -1 }
}

// Whether this queue's oldest report is the first of these, or neither has any.
spec fn Queue.starts_like(self, owed: [contents.Owed]) -> Bool { points_at_first(@tail, owed) }

// Whether a record has the place and size of the first of these reports, or there's neither.
spec fn points_at_first(found: Record?, owed: [contents.Owed]) -> Bool {
  if found is some(record) { owed.size > 0 and record.is_for(owed[0]) } else { owed.size == 0 }
}

internal spec fn Queue.is_oldest(self, id: Int) -> Bool {
  @tail is some(tail) and id == tail.place.id(@shape)
}

// Whether a report fits in the newest sector.
internal spec fn Queue.fits(self, report_size: Int) -> Bool {
  @head is some(head) and head.offset + record_header_size + report_size <= @shape.sector_size
}

internal spec fn Queue.turn_for(self, report_size: Int) -> Int {
  head = @head else return 0
  if @fits(report_size) { head.turn } else { head.turn + 1 }
}

// Whether every read so far agrees with this image, which is of a sound chip that the queue
// matches.
spec fn Queue.has_read(self, image: [u8]) -> Bool {
  reads_show(@shape, image) and contents.is_sound(@shape, image) and @matches(@shape, image)
}

// The owed reports that a batch may have, if it's read after this id.
spec fn unread(shape: Geometry, all: [contents.Owed], after: Int?) -> [contents.Owed] {
  if after is some(id) and contents.position(shape, all, id) is some(index) {
    all[index + 1..]
  } else {
    all
  }
}

// Whether these are the first of the owed reports, each with its own id and bytes.
spec fn is_prefix_of(shape: Geometry, reports: [Report], owed: [contents.Owed]) -> Bool {
  reports.size <= owed.size and every i, report in reports {
    report.id == owed[i].id(shape) and report.bytes == owed[i].bytes
  }
}

// Whether they're the longest run that keeps both limits.
spec fn is_longest(
  reports: [Report],
  owed: [contents.Owed],
  most_reports: Int,
  most_bytes: Int,
) -> Bool {
  bytes = reports.sum(report => report.bytes.size)
  reports.size <= most_reports
    and bytes <= most_bytes
    and if owed.get(reports.size) is some(next) {
      reports.size > 0 and (reports.size == most_reports or bytes + next.bytes.size > most_bytes)
    }
}

// Whether these are a batch's first reports, and `previous` is the one just before the others.
spec fn has_gathered(
  shape: Geometry,
  image: [u8],
  after: Int?,
  reports: [Report],
  previous: Record?,
) -> Bool {
  all = contents.all_owed(shape, image)
  rest = unread(shape, all, after)
  passed = all.size - rest.size + reports.size
  is_prefix_of(shape, reports, rest)
    and if previous is some(record) {
      passed > 0 and record.is_for(all[passed - 1])
    } else {
      passed == 0
    }
}

// Whether this queue has moved past the first few of these reports, none of which is after `last`.
spec fn Queue.has_marked(self, all: [contents.Owed], count: Int, last: Int) -> Bool {
  0 <= count <= all.size
    and @owed == all.size - count
    and @starts_like(all[count..])
    and every i in 0..count { all[i].id(@shape) <= last }
}
