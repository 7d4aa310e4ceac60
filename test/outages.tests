// Runs the queue through power cuts, beside a plain list of the reports that are owed.

import flashqueue {
  Batch, Chip, EarlierOwed, Geometry, MustReopen, OverLimit, PowerCut, Queue, Refusal, Report,
  Reversed, Tear, UnknownId,
}
import random
import flashqueue/flash { Flash }
import ./helpers { chip_of, five_reports, ids_of, owed_in, small }

data Request { most_reports: Int, most_bytes: Int, after: Int? }

type Step =
  | append(List<u8>)
  | deliver
  | restart
  | read_batch(Request)
  | acknowledge(Int, Int)
  | erase_ahead

type Rig { chip: Chip, queue: Queue, owed: List<Report> = [], newest_id: Int = -1, cuts: Int = 0 }

fn Rig.new(take chip: Chip) -> Rig {
  queue = with Flash = edit chip { Queue.open() }
  Rig { chip, queue }
}

fn Rig.accept(edit self, report: Report) {
  expect report.id > @newest_id
  @newest_id = report.id
  @owed.push(report)
}

fn Rig.try_step(edit self, step: Step) {
  match step {
    :append(bytes) => {
      id = with Flash = edit @chip { @queue.append(bytes) } catch Refusal.full {
        expect not @owed.is_empty()
        return
      }

      @accept(Report { id, bytes })
    }
    :deliver => with Flash = edit @chip {
      offered = @queue.oldest()
      expect offered == @owed.first()
      if offered is some(report) {
        @queue.mark_delivered(report.id)
        @owed.remove(0)
      }
    }
    :restart => @queue = with Flash = edit @chip { Queue.open() }
    :read_batch(request) => @read_batch(request)
    :acknowledge(first, last) => @acknowledge(first, last)
    :erase_ahead => @erase_ahead()
  }
}

fn Rig.erase_ahead(edit self) {
  was = copy @chip
  has_erased = with Flash = edit @chip { @queue.erase_ahead() }
  expect @chip.erase_counts.sum() == was.erase_counts.sum() + if has_erased { 1 } else { 0 }
  expect has_erased or @chip.image == was.image

  // Whatever earlier cuts have left, not even a report that needs a whole sector erases now.
  var spare = copy @chip
  spare.power_on()
  with Flash = edit spare {
    var queue = Queue.open()
    _ = queue.append(List.filled(queue.max_report_size(), u8(0))) catch Refusal.full {}
  }

  expect spare.erase_counts == @chip.erase_counts
}

fn Rig.is_owed(self, id: Int) -> Bool { @owed.any(report => report.id == id) }

// An id is known if it's owed, or if marking it delivered is let by as a repeat.
fn Rig.is_known(self, id: Int) -> Bool {
  if @is_owed(id) { return true }
  var spare = copy @chip
  spare.power_on()
  with Flash = edit spare {
    var queue = Queue.open()
    queue.mark_delivered(id) catch flashqueue.NotOldest { .. } { return false }
  }

  true
}

fn Rig.expected_batch(self, request: Request) -> Batch {
  if request.after is some(id) and not @is_known(id) { fail UnknownId { id } }
  follows = if request.after is some(id) and @is_owed(id) { request.after } else { none }
  var reports = @owed.filter(report => report.id > (follows else -1))
  if reports.first() is some(first) and first.bytes.size > request.most_bytes {
    fail OverLimit { id: first.id, size: first.bytes.size }
  }

  while reports.size > request.most_reports
      or reports.sum(report => report.bytes.size) > request.most_bytes {
    _ = reports.pop()
  }

  Batch { reports, follows }
}

fn Rig.read_batch(edit self, request: Request) {
  image = copy @chip.image
  batch = with Flash = edit @chip {
    @queue.read_batch(request.most_reports, request.most_bytes, request.after)
  } catch problem {
    expect @chip.image == image
    match problem {
      UnknownId(found) => expect @expected_batch(request) fails UnknownId(due) and due == found
      OverLimit(found) => expect @expected_batch(request) fails OverLimit(due) and due == found
      else => fail problem
    }

    return
  }

  expect batch == @expected_batch(request) and @chip.image == image
}

fn Rig.acknowledge(edit self, first: Int, last: Int) {
  image = copy @chip.image
  is_batch = first <= last and @is_known(first) and @is_known(last)
  is_early = @owed.any(report => report.id < first)
  marked = with Flash = edit @chip { @queue.acknowledge(first, last) } catch problem {
    match problem {
      Reversed(_) => expect first > last
      UnknownId(found) => expect [first, last].has(found.id) and not @is_known(found.id)
      EarlierOwed(found) => expect is_batch and is_early and found.oldest == @owed[0].id
      else => {
        expect (is_batch and not is_early) or @chip.image == image
        fail problem
      }
    }

    expect @chip.image == image
    return
  }

  expect is_batch and not is_early
  expect marked == @owed.count(report => first <= report.id <= last)
  @owed.retain(report => report.id < first or report.id > last)
}

// The step that was cut short may have taken effect or not, but nothing else may have changed.
fn Rig.recover(edit self, step: Step) {
  @cuts += 1
  found = owed_in(@chip.shape, @chip.image)
  match step {
    :append(bytes) if found.size > @owed.size => @accept(Report { id: found[@owed.size].id, bytes })
    :deliver if found.size < @owed.size => { @owed.remove(0) }
    :acknowledge(first, last) => while found.size < @owed.size {
      expect first <= @owed.remove(0).id <= last
    }
    else => {}
  }

  @chip.power_on()
  @queue = with Flash = edit @chip { Queue.open() }
}

// Takes a step, and checks the queue's rules.
fn Rig.run(edit self, step: Step) {
  erases_before = copy @chip.erase_counts
  owed_before = copy @owed
  @try_step(step) catch PowerCut {} { @recover(step) }

  expect owed_in(@chip.shape, @chip.image) == @owed
  expect @queue.owed == @owed.size
  expect step is :append(_) | :erase_ahead or @chip.erase_counts == erases_before
  for report in owed_before {
    sector = report.id / @chip.shape.sector_size % @chip.shape.sector_count
    expect @chip.erase_counts[sector] == erases_before[sector]
  }
}

// Fills the queue until it refuses, empties it, and then keeps it nearly empty, for several laps.
fn workload() -> List<Step> {
  var steps = List<Step>()
  for n in 0..9 { steps.push(:append(List.filled(n * 7 % 23, u8(n)))) }
  steps.push(:restart)
  steps.grow_by(9, :deliver)
  for n in 0..8 {
    steps.extend([:append(List.filled(n * 11 % 39, u8(0xff - n))), :deliver])
  }

  steps
}

fn erasing_ahead(steps: [Step]) -> List<Step> { steps.flat_map(step => [Step.erase_ahead, step]) }

const tears: List<Tear> = [
  :nothing,
  :everything,
  :first_bytes(1),
  :first_bytes(3),
  :first_bytes(19),
  :scattered(1),
  // These spare a sector's header, so a torn erase leaves it looking sound. The first also turns
  // a delivered record's status back into that of an owed one.
  :bits(List.filled_by(64, i => if i == 25 { 0b10 } else { 0 })),
  :bits(List.filled_by(64, i => if i > 20 { 0x55 } else { 0 })),
]

// Takes the steps again and again from this chip, with the cut one operation later each time.
// Returns the chip of the first run that ends before its cut, and how many operations that took.
fn cut_every_operation(chip: Chip, steps: [Step], tear: Tear) -> (Chip, Int) {
  var operations = 0
  loop {
    var rig = Rig.new(chip)
    rig.run(:restart)
    rig.chip.power_on_for(operations, tear)
    for step in steps { rig.run(step) }
    if rig.cuts == 0 { return (rig.chip, operations) }
    operations += 1
  }
}

test "the power is cut at every operation of a workload" {
  shape = Geometry { sector_size: 64, sector_count: each(2, 3) }
  tear = tears[each(0..tears.size)]
  steps = each(workload(), erasing_ahead(workload()))
  (uncut, operations) = cut_every_operation(Chip.new(shape), steps, tear)
  expect uncut.erase_counts.all(count => count > 0) and operations > 100
}

test "the power is cut at every operation on a chip that held other data" {
  shape = Geometry { sector_size: 64, sector_count: 3 }
  var rng = random.new(7)

  // A sector of nothing but zeros would be refused, so each of these has one bit set.
  mostly_zeros = List.filled_by(shape.size(), at => if at % 64 == 0 { u8(0x80) } else { 0 })
  image = each(mostly_zeros, rng.bytes(shape.size()))
  tear = tears[each(0..tears.size)]
  appends = copy workload()[..9]
  steps = each(appends, erasing_ahead(appends))
  (uncut, _) = cut_every_operation(chip_of(shape, image), steps, tear)
  expect uncut.erase_counts == [1, 1, 1]
}

fn random_tear(edit rng: random.Rng, sector_size: Size) -> Tear {
  kind = rng.below(6)
  if kind == 0 { return :nothing }
  if kind == 1 { return :everything }
  if kind == 2 { return :first_bytes(rng.below(24)) }
  if kind == 3 { return :scattered(rng.below(1_000_000)) }

  // Just one bit, or all but one.
  var mask = List.filled(sector_size, if kind == 4 { u8(0) } else { 0xff })
  mask[rng.below(1 + rng.below(sector_size))] ^= u8(1 << rng.below(8))
  :bits(mask)
}

// Plays 300 rounds on a chip of any shape. After each cut it stages another, which lets fewer than
// `longest_spell` operations finish. The uplink is bad and good by turns, and `play` is told when
// it's bad, so that the queue both fills and empties.
fn cut_after_cut(seed: u32, longest_spell: Int, play: fn(edit Rig, edit random.Rng, Bool)) {
  var rng = random.new(seed)
  shape = Geometry { sector_size: rng.between(32, 100), sector_count: rng.between(2, 5) }
  var rig = Rig.new(Chip.new(shape)), cuts_staged = 0
  for n in 0..300 {
    if rig.cuts == cuts_staged {
      operations = rng.below(1 + rng.below(longest_spell))
      rig.chip.power_on_for(operations, random_tear(edit rng, shape.sector_size))
      cuts_staged += 1
    }

    play(edit rig, edit rng, n / 30 % 2 == 0)
  }

  expect rig.cuts > 10 and rig.chip.erase_counts.sum() > 0
}

test "cuts come one after another, on chips of any shape" (seed: u32) {
  cut_after_cut(seed, 20, (edit rig, edit rng, is_filling) => {
    if rng.chance(if is_filling { 0.2 } else { 0.7 }) {
      rig.run(:deliver)
    } else {
      size = rng.between(0, rng.between(0, rig.queue.max_report_size()))
      rig.run(:append(if rng.chance(0.2) { List.filled(size, 0xff) } else { rng.bytes(size) }))
    }
  })
}

// Returns an id that's likely to be owed, and otherwise one that's near those that are.
fn Rig.random_id(self, edit rng: random.Rng) -> Int {
  if rng.chance(0.7) and rng.choice(@owed) is some(report) { return report.id }
  @newest_id + 50 - rng.below(@chip.shape.size() + 100)
}

fn Rig.random_step(self, edit rng: random.Rng, is_filling: Bool) -> Step {
  if rng.chance(if is_filling { 0.7 } else { 0.2 }) {
    size = rng.between(0, rng.between(0, @queue.max_report_size()))
    empty_record: [u8; 5] = [0x00, 0x00, 0xff, 0xff, 0xfe]
    if rng.chance(0.5) {
      return :append(List.filled_by(size, i => empty_record[i % 5]))
    }

    return :append(rng.bytes(size))
  }

  id = @random_id(edit rng)
  match rng.below(8) {
    0 => :deliver
    1 => :acknowledge(@owed.first()?.id else 0, id)
    2 | 3 => :acknowledge(@random_id(edit rng), id)
    else => {
      after = if rng.chance(0.3) { none } else { id }
      :read_batch(Request { most_reports: rng.between(1, 8), most_bytes: rng.below(100), after })
    }
  }
}

test "batches mix with single calls, through one cut after another" (seed: u32) {
  cut_after_cut(seed, 40, (edit rig, edit rng, is_filling) => {
    rig.run(rig.random_step(edit rng, is_filling))
  })
}

test "erasing ahead mixes with the other calls, through one cut after another" (seed: u32) {
  cut_after_cut(seed, 20, (edit rig, edit rng, is_filling) => {
    if rng.chance(0.3) { rig.run(:erase_ahead) }
    rig.run(rig.random_step(edit rng, is_filling))
  })
}

test "a queue that was cut short does nothing until it's opened again" {
  var rig = Rig.new(Chip.new(Geometry { sector_size: 64, sector_count: 2 }))
  rig.run(:append(copy "Daisy".bytes))
  rig.chip.power_on_for(1, :everything)
  step = each(Step.deliver, :append(copy "Clover".bytes), :erase_ahead)
  expect rig.try_step(step) fails PowerCut {}

  rig.chip.power_on()
  image = copy rig.chip.image
  with Flash = edit rig.chip {
    expect rig.queue.append("Bramble") fails MustReopen {}
    expect rig.queue.oldest() fails MustReopen {}
    expect rig.queue.mark_delivered(rig.newest_id) fails MustReopen {}
    expect rig.queue.erase_ahead() fails MustReopen {}
  }

  expect rig.chip.image == image
}

test "a cut in opening the queue changes nothing" with Flash = Chip.new(small) {
  _ = five_reports()
  image = copy Flash.image
  since = Flash.read.calls.size
  _ = Queue.open()
  for operations in 0..Flash.read.calls.size - since {
    Flash.power_on_for(operations, :everything)
    expect Queue.open() fails PowerCut {}
    Flash.power_on()
    expect Flash.image == image and Queue.open().owed == 5
  }
}

test "a cut in `oldest` leaves the queue open" with Flash = Chip.new(small) {
  var queue = five_reports()
  Flash.power_on_for(0, :nothing)
  expect queue.oldest() fails PowerCut {}

  Flash.power_on()
  expect queue.oldest()?.id == 21
  queue.mark_delivered(21)
  expect ids_of(owed_in(small, Flash.image)) == [36, 85, 110, 149]
}

test "an empty report is accepted in two operations, and not in one" with Flash = Chip.new(small) {
  var queue = Queue.open()
  expect queue.append("Daisy") == 21
  Flash.power_on_for(1, :nothing)
  expect queue.append("") fails PowerCut {}

  Flash.power_on()
  queue = Queue.open()
  expect ids_of(owed_in(small, Flash.image)) == [21]
  Flash.power_on_for(2, :nothing)
  expect queue.append("") == 36
}

test "a half-written record costs only its own space" {
  var rig = Rig.new(Chip.new(Geometry { sector_size: 256, sector_count: 2 }))
  rig.run(:append(copy "Daisy".bytes))

  // Two cuts tear the size, two tear the report, and one comes just before the status.
  for operations in [0, 1, 0, 1, 2] {
    rig.chip.power_on_for(operations, if operations == 2 { :nothing } else { :first_bytes(1) })
    rig.run(:append(copy "Clover".bytes))
  }

  rig.run(:append(copy "Bramble".bytes))
  expect rig.cuts == 5 and rig.owed.size == 2
  expect rig.newest_id == 21 + (5 + 5) + 2 * 5 + 3 * (5 + 6)
}

test "cuts while a sector's header is written don't cost another erase" {
  var rig = Rig.new(Chip.new(Geometry { sector_size: 32, sector_count: 2 }))
  report = copy "Clover".bytes
  for step in [Step.append(report), :append(report), :deliver] { rig.run(step) }

  // Releasing, reading and erasing come first. Later tries read twice, and don't erase.
  for seed in 0..5 {
    rig.chip.power_on_for(3, :scattered(seed))
    rig.run(:append(report))
  }

  rig.run(:append(report))
  expect rig.cuts == 5 and rig.owed.size == 2 and rig.chip.erase_counts == [1, 0]
}
