// Compares the map with a model that is written from the spec. The model keeps both sides of every
// possible key, and compares them afresh for each question. It also keeps every report, and takes a
// page by putting it among them where its look was opened, and going through them all again.

import reconcile { Bound, KeyRange, Look, Observed, OutsideRange, Status, WantedMap, Work }

// With so few keys and values, steps often meet.
const key_count = 6

type SmallKey = Int where 0 <= it < key_count
type Value = red | green | blue

type Step =
  | want(SmallKey, Value)
  | unwant(SmallKey)
  | report(SmallKey, Value)
  | report_absent(SmallKey)
  | forget(SmallKey)
  | list(Span, List<(SmallKey, Value)>)
  | list_with_strays(Span, List<(SmallKey, Value)>)
  | forget_range(Span)
  | start(SmallKey)
  | start_next
  | finish(Pick)
  | release(Pick)
  | open_look(Span)
  | open_look_at_all
  | page(Pick, Span, List<(SmallKey, Value)>)
  | page_of_all(Pick, List<(SmallKey, Value)>)
  | page_with_strays(Pick, Span, List<(SmallKey, Value)>)
  | close_look(Pick)

// Chooses among all the attempts or looks so far, counting back from the latest. It may have ended.
type Pick = u8

type End = open | at(SmallKey) | short_of(SmallKey)
type Span { low: End, high: End }

const all_keys = Span { low: :open, high: :open }

fn End.bound(self) -> Bound<Int> {
  match self {
    :open => :unbounded
    :at(key) => :included(key)
    :short_of(key) => :excluded(key)
  }
}

fn Span.range(self) -> KeyRange<Int> { KeyRange { low: @low.bound(), high: @high.bound() } }

fn Span.has(self, key: Int) -> Bool {
  first: Int = match @low {
    :open => 0
    :at(end) => end
    :short_of(end) => end + 1
  }

  last: Int = match @high {
    :open => key_count
    :at(end) => end
    :short_of(end) => end - 1
  }

  first <= key <= last
}

type Slot {
  wanted: Value? = none,
  is_known: Bool = false,
  actual: Value? = none,
  attempt: Int? = none,
}

fn Slot.status(self) -> Status? {
  if @wanted is none {
    return if @actual is none { none } else { :surplus }
  }

  if not @is_known { return :unknown }
  if @actual is none { return :missing }
  if @actual == @wanted { :settled } else { :different }
}

fn Slot.is_outstanding(self) -> Bool { @status() is not none and @status() != :settled }

fn Slot.observed(self) -> Observed<Value> {
  if @actual is some(value) { :present(value) } else if @is_known { :absent } else { :unknown }
}

// Forgetting a key is a report in which it isn't known.
type Report { key: Int, is_known: Bool = true, actual: Value? = none }

type Attempt { key: Int, target: Value?, work: Work<Int, Value> }
type Opening { span: Span, moment: Int, is_open: Bool = true, look: Look<Int> }

type Pair {
  name: Text = "",
  map: WantedMap<Int, Value> = WantedMap.new(),
  slots: List<Slot> = List.filled(key_count, Slot {}),
  attempts: List<Attempt> = [],
  openings: List<Opening> = [],
  history: List<List<Report>> = [],  // The reports that count as made at each moment.
}

fn Pair.named(name: Str) -> Pair { Pair { name, map: WantedMap.new(name) } }

fn Pair.see(edit self, key: Int, actual: Value?) { @history.push([Report { key, actual }]) }

fn Pair.forget(edit self, key: Int) { @history.push([Report { key, is_known: false }]) }

fn Pair.replay_history(edit self) {
  for reports in @history {
    for report in reports {
      @slots[report.key].is_known = report.is_known
      @slots[report.key].actual = report.actual
    }
  }
}

fn Pair.apply(edit self, step: Step) {
  match step {
    :want(key, value) => {
      @map.want(key, value)
      @slots[key].wanted = value
    }
    :unwant(key) => {
      @map.unwant(key)
      @slots[key].wanted = none
    }
    :report(key, value) => {
      @map.report(key, value)
      @see(key, value)
    }
    :report_absent(key) => {
      @map.report_absent(key)
      @see(key, none)
    }
    :forget(key) => {
      @map.forget(key)
      @forget(key)
    }
    :list(span, found) => @list(span, found.filter(((key, _)) => span.has(key)))
    :list_with_strays(span, found) => @list(span, found)
    :forget_range(span) => {
      @map.forget_range(span.range())
      for key in 0..key_count {
        if span.has(key) { @forget(key) }
      }
    }
    :start(key) => @start(key)
    :start_next => for key in @map.next(1) { @start(key) }
    :finish(pick) => @end(pick, has_succeeded: true)
    :release(pick) => @end(pick, has_succeeded: false)
    :open_look(span) => @open_look(span)
    :open_look_at_all => @open_look(all_keys)
    :page(pick, span, found) => @page(pick, span, found, keeps_strays: false)
    :page_of_all(pick, found) => @page(pick, all_keys, found, keeps_strays: false)
    :page_with_strays(pick, span, found) => @page(pick, span, found, keeps_strays: true)
    :close_look(pick) => @close_look(pick)
  }

  @replay_history()
}

fn Pair.start(edit self, key: Int) {
  edit slot = @slots[key]
  if slot.attempt is not none {
    expect @map.start(key) fails :already_started
  } else if not slot.is_outstanding() {
    expect @map.start(key) fails :nothing_to_do
  } else {
    work = @map.start(key)
    expect work.key == key and work.wanted == slot.wanted and slot.status() == work.status
    expect work.map_name == @name
    slot.attempt = @attempts.size
    @attempts.push(Attempt { key, target: slot.wanted, work })
  }
}

fn Pair.end(edit self, pick: Pick, has_succeeded: Bool) {
  if @attempts.is_empty() { return }
  number = @attempts.size - 1 - Int(pick) % @attempts.size
  attempt = @attempts[number]
  edit slot = @slots[attempt.key]
  if slot.attempt != number {
    expect @map.finish(attempt.work) fails :already_ended
    expect @map.release(attempt.work) fails :already_ended
    return
  }

  slot.attempt = none
  if has_succeeded {
    @map.finish(attempt.work)
    @see(attempt.key, attempt.target)
  } else {
    @map.release(attempt.work)
  }
}

// The model stays as it is, since a refusal changes nothing.
fn Pair.expect_to_refuse(edit self, foreign: Pair) {
  for attempt in foreign.attempts {
    expect @map.finish(attempt.work) fails :wrong_map
    expect @map.release(attempt.work) fails :wrong_map
  }

  for opening in foreign.openings {
    expect @map.report_page(opening.look, KeyRange {}, Map()) fails :wrong_map
    expect @map.close_look(opening.look) fails :wrong_map
  }
}

fn Pair.list(edit self, span: Span, found: [(SmallKey, Value)]) {
  var listing = Map<Int, Value>()
  for (key, value) in found { listing[key] = value }
  if listing.any((key, _) => not span.has(key)) {
    expect @map.report_listing(span.range(), listing) fails OutsideRange {}
    return
  }

  @map.report_listing(span.range(), listing)
  for key in 0..key_count {
    if span.has(key) { @see(key, listing.get(key)) }
  }
}

fn Pair.open_look(edit self, span: Span) {
  look = @map.open_look(span.range())
  expect look.range == span.range() and look.map_name == @name
  @openings.push(Opening { span, moment: @history.size, look })
  @history.push([])
}

fn Pair.close_look(edit self, pick: Pick) {
  if @openings.is_empty() { return }
  edit opening = @openings[@openings.size - 1 - Int(pick) % @openings.size]
  if opening.is_open { @map.close_look(opening.look) }
  opening.is_open = false
  expect @map.close_look(opening.look) fails :already_closed
}

fn Pair.page(edit self, pick: Pick, span: Span, found: [(SmallKey, Value)], keeps_strays: Bool) {
  if @openings.is_empty() { return }
  opening = @openings[@openings.size - 1 - Int(pick) % @openings.size]
  covered =
    List.filled_by(key_count, key => key).filter(key => span.has(key) and opening.span.has(key))
  var listing = Map<Int, Value>()
  for (key, value) in found {
    if keeps_strays or covered.has(key) { listing[key] = value }
  }

  if not opening.is_open {
    expect @map.report_page(opening.look, span.range(), listing) fails :already_closed
  } else if listing.any((key, _) => not covered.has(key)) {
    expect @map.report_page(opening.look, span.range(), listing) fails OutsideRange {}
  } else {
    @map.report_page(opening.look, span.range(), listing)
    for key in covered {
      @history[opening.moment].push(Report { key, actual: listing.get(key) })
    }
  }
}

fn Pair.keys_where(self, matches: fn(Slot) -> Bool) -> List<Int> {
  List.filled_by(key_count, key => key).filter(key => matches(@slots[key]))
}

fn Pair.expect_agreement(self, limit: Size, after: Int) {
  expect @map.name() == @name
  for key, slot in @slots {
    expect @map.wanted(key) == slot.wanted
    expect @map.observed(key) == slot.observed()
    expect @map.status(key) == slot.status()
    expect (@map.work_on(key) is none) == (slot.attempt is none)
  }

  for status in Status.all {
    keys = @keys_where(slot => slot.status() == status)
    expect @map.count(status) == keys.size
    expect @map.keys(status) == keys
    expect @map.keys(status, limit, after) == keys.filter(key => key > after).first_items(limit)
  }

  ready = @keys_where(slot => slot.is_outstanding() and slot.attempt is none)
  expect @map.ready_count() == ready.size
  expect @map.next(key_count) == ready
  expect @map.next(limit, after) == ready.filter(key => key > after).first_items(limit)

  started = @keys_where(slot => slot.attempt is not none)
  expect @map.work_count() == started.size
  expect @map.all_work().map(work => work.key) == started
  expect @map.all_work().all(work => work.map_name == @name)
  expect @map.is_done() == (ready.is_empty() and started.is_empty())

  open = @openings.filter(opening => opening.is_open)
  expect @map.look_count() == open.size
  expect @map.all_looks().map(look => look.range) == open.map(opening => opening.span.range())
  expect @map.all_looks().all(look => look.map_name == @name)
}

test "the map agrees with a fresh comparison after every step" (
  steps: List<Step>,
  limit: SmallKey,
  after: SmallKey,
) {
  var pair = Pair {}
  for step in steps {
    pair.apply(step)
    pair.expect_agreement(limit, after)
  }
}

// A generated list seldom has several looks and their pages at one key, in just the wrong order.
fn expect_agreement_after_any(pair: Pair, steps: [Step], depth: Int) {
  if depth == 0 { return }
  for step in steps {
    var next = copy pair
    next.apply(step)
    for key, slot in next.slots { expect next.map.observed(key) == slot.observed() }
    expect_agreement_after_any(next, steps, depth - 1)
  }
}

test "with three looks open, the map agrees after any four pages, closings or other news" {
  low = Span { low: :open, high: :at(3) }
  high = Span { low: :short_of(1), high: :open }
  var steps: List<Step> = [
    :report(2, :blue),
    :report_absent(3),
    :forget(2),
    :list(high, []),
    :forget_range(low),
    :open_look_at_all,
  ]
  for pick in [u8(0), 1, 2] {
    steps.append([
      :page(pick, low, [(2, :red)]),
      :page(pick, high, [(3, :green)]),
      :close_look(pick),
    ])
  }

  var pair = Pair {}
  for _ in 0..3 { pair.apply(:open_look_at_all) }
  expect_agreement_after_any(pair, steps, 4)
}

// A step that both maps take tends to give them the same attempt at the same key.
type Taker = first | second | both

test "two maps agree with their models, though each is offered all the other's work" (
  steps: List<(Taker, Step)>,
  name: Text,
  limit: SmallKey,
  after: SmallKey,
) {
  var first = Pair.named(name), second = Pair.named("{name}#2")
  for (taker, step) in steps {
    if taker is not :second { first.apply(step) }
    if taker is not :first { second.apply(step) }
    first.expect_to_refuse(second)
    second.expect_to_refuse(first)
    first.expect_agreement(limit, after)
    second.expect_agreement(limit, after)
  }
}
