// Compares the map with a model that is written from the spec. The model keeps both sides of every
// possible key, and compares them afresh for each question.

import reconcile { Bound, KeyRange, Observed, OutsideRange, Status, WantedMap }

// With so few keys and values, steps often meet.
const key_count = 6

type SmallKey = Int where 0 <= it < key_count
type Value = red | green | blue

type Step =
  | want(SmallKey, Value)
  | unwant(SmallKey)
  | report(SmallKey, Value)
  | report_absent(SmallKey)
  | forget(SmallKey)
  | list(Span, List<(SmallKey, Value)>)
  | list_with_strays(Span, List<(SmallKey, Value)>)
  | forget_range(Span)

type End = open | at(SmallKey) | short_of(SmallKey)
type Span { low: End, high: End }

fn End.bound(self) -> Bound<Int> {
  match self {
    :open => :unbounded
    :at(key) => :included(key)
    :short_of(key) => :excluded(key)
  }
}

fn Span.range(self) -> KeyRange<Int> { KeyRange { low: @low.bound(), high: @high.bound() } }

fn Span.has(self, key: Int) -> Bool {
  first: Int = match @low {
    :open => 0
    :at(end) => end
    :short_of(end) => end + 1
  }

  last: Int = match @high {
    :open => key_count
    :at(end) => end
    :short_of(end) => end - 1
  }

  first <= key <= last
}

type Slot { wanted: Value? = none, is_known: Bool = false, actual: Value? = none }

fn Slot.status(self) -> Status? {
  if @wanted is none {
    return if @actual is none { none } else { :surplus }
  }

  if not @is_known { return :unknown }
  if @actual is none { return :missing }
  if @actual == @wanted { :settled } else { :different }
}

fn Slot.observed(self) -> Observed<Value> {
  if @actual is some(value) { :present(value) } else if @is_known { :absent } else { :unknown }
}

fn Slot.see(edit self, actual: Value?) {
  @is_known = true
  @actual = actual
}

fn Slot.forget(edit self) {
  @is_known = false
  @actual = none
}

type Pair {
  map: WantedMap<Int, Value> = WantedMap.new(),
  slots: List<Slot> = List.filled(key_count, Slot {}),
}

fn Pair.apply(edit self, step: Step) {
  match step {
    :want(key, value) => {
      @map.want(key, value)
      @slots[key].wanted = value
    }
    :unwant(key) => {
      @map.unwant(key)
      @slots[key].wanted = none
    }
    :report(key, value) => {
      @map.report(key, value)
      @slots[key].see(value)
    }
    :report_absent(key) => {
      @map.report_absent(key)
      @slots[key].see(none)
    }
    :forget(key) => {
      @map.forget(key)
      @slots[key].forget()
    }
    :list(span, found) => @list(span, found.filter(((key, _)) => span.has(key)))
    :list_with_strays(span, found) => @list(span, found)
    :forget_range(span) => {
      @map.forget_range(span.range())
      for key in 0..key_count {
        if span.has(key) { @slots[key].forget() }
      }
    }
  }
}

fn Pair.list(edit self, span: Span, found: [(SmallKey, Value)]) {
  var listing = Map<Int, Value>()
  for (key, value) in found { listing[key] = value }
  if listing.any((key, _) => not span.has(key)) {
    expect @map.report_listing(span.range(), listing) fails OutsideRange { .. }
    return
  }

  @map.report_listing(span.range(), listing)
  for key in 0..key_count {
    if span.has(key) { @slots[key].see(listing.get(key)) }
  }
}

fn Pair.keys_where(self, matches: fn(Slot) -> Bool) -> List<Int> {
  List.filled_by(key_count, key => key).filter(key => matches(@slots[key]))
}

fn Pair.expect_agreement(self, limit: Size, after: Int) {
  for key, slot in @slots {
    expect @map.wanted(key) == slot.wanted
    expect @map.observed(key) == slot.observed()
    expect @map.status(key) == slot.status()
  }

  for status in Status.all {
    keys = @keys_where(slot => slot.status() == status)
    expect @map.count(status) == keys.size
    expect @map.keys(status) == keys
    expect @map.keys(status, limit, after) == keys.filter(key => key > after).first_items(limit)
  }
}

test "the map agrees with a fresh comparison after every step" (
  steps: List<Step>,
  limit: SmallKey,
  after: SmallKey,
) {
  var pair = Pair {}
  for step in steps {
    pair.apply(step)
    pair.expect_agreement(limit, after)
  }
}
