// Times each call on a small map and on one that is a thousand times as large, in which every list
// is long. It does that with no look open, and again with an open look and news for each shelf.

import reconcile { KeyRange, Status, WantedMap }
import ./support/timing { best_time, check_no_scan }

const small_size = 100
const large_size = 1000 * small_size

type Rack = WantedMap<Int, Int>

// Each of these leaves the map as it found it.
type Probe =
  | read_key
  | read_counts
  | read_page
  | read_next
  | want_and_unwant
  | report_and_forget
  | list_and_forget_range
  | refused_listing
  | start_and_release
  | start_and_finish
  | open_and_close_look
  | report_pages

// Each shelf has a key of every status, a key that is being worked on, a listed range of its own,
// and keys to spare. These are their places on it.
const settled = 0
const different = 1
const surplus = 2
const missing = 3
const started = 4
const unknown = 6
const spare = 8
const shelf_size = 10

fn between(low: Int, high: Int) -> KeyRange<Int> {
  KeyRange { low: :included(low), high: :included(high) }
}

fn rack_of(shelf_count: Int, has_looks: Bool) -> Rack {
  var rack = Rack.new()
  for shelf in 0..shelf_count {
    base = shelf * shelf_size
    if has_looks { _ = rack.open_look(KeyRange {}) }
    for place in [settled, different, missing, started, unknown] { rack.want(base + place, 1) }
    listing =
      Map<Int, Int>.of_pairs([(base + settled, 1), (base + different, 2), (base + surplus, 1)])
    rack.report_listing(between(base, base + started), listing)
    _ = rack.start(base + started)
  }

  rack
}

fn check(holds: Bool) {
  if not holds { panic("a call gave the wrong answer") }
}

fn run(probe: Probe, edit rack: Rack, base: Int) {
  match probe {
    :read_key => {
      check(rack.status(base + missing) == :missing and rack.wanted(base + missing) == 1)
      check(rack.observed(base + spare) is :unknown and rack.work_on(base + started) is not none)
    }
    :read_counts => {
      for status in Status.all { check(rack.count(status) >= small_size) }
      check(rack.ready_count() == 4 * rack.work_count() and not rack.is_done())
      check(rack.look_count() == 0 or rack.look_count() == rack.work_count())
    }
    :read_page => for status in Status.all { check(rack.keys(status, 1, base - 1).size == 1) }
    :read_next => check(rack.next(1, base) == [base + different] and rack.next(1) == [different])
    :want_and_unwant => {
      rack.want(base + spare, 1)
      rack.unwant(base + spare)
    }
    :report_and_forget => {
      rack.report(base + unknown, 1)
      rack.report_absent(base + unknown)
      rack.forget(base + unknown)
    }
    :list_and_forget_range => {
      range = between(base + unknown, base + spare)
      rack.report_listing(range, Map.of_pairs([(base + spare, 1)]))
      rack.forget_range(range)
    }
    :refused_listing => {
      rack.report_listing(KeyRange { low: :included(0) }, Map.of_pairs([(-1, 1)])) catch _ {
        return
      }

      check(false)
    }
    :start_and_release => rack.release(rack.start(base + missing))
    :start_and_finish => {
      rack.finish(rack.start(base + different))
      rack.report(base + different, 2)
    }
    :open_and_close_look => rack.close_look(rack.open_look(KeyRange {}))
    :report_pages => {
      range = between(base + unknown, base + spare)
      older = rack.open_look(KeyRange {})
      newer = rack.open_look(range)
      rack.report_page(newer, KeyRange {}, Map.of_pairs([(base + spare, 1)]))
      rack.report_page(older, range, Map())
      check(rack.status(base + spare) == :surplus)
      rack.close_look(older)
      rack.close_look(newer)
      rack.forget_range(range)
    }
  }
}

// Probes the shelves in the middle, which a scan from either end is slow to reach.
fn time_probe(probe: Probe, edit rack: Rack, shelf_count: Int) -> Duration {
  first = (shelf_count - small_size) / 2
  best_time(30, () => {
    for step in 0..10 * small_size {
      run(probe, edit rack, (first + step % small_size) * shelf_size)
    }
  })
}

fn compare_sizes(has_looks: Bool) {
  Console.print(if has_looks { "With open looks:" } else { "With no open look:" })
  var small = rack_of(small_size, has_looks), large = rack_of(large_size, has_looks)
  for probe in Probe.all {
    on_small = time_probe(probe, edit small, small_size)
    on_large = time_probe(probe, edit large, large_size)
    check_no_scan(probe.name, on_small, on_large)
  }
}

fn main() {
  for has_looks in [false, true] { compare_sizes(has_looks) }
}
