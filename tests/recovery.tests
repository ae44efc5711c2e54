// Follows the README's advice on what to do when things go wrong, and checks that the device really
// is as wanted once the map is done and the workers are idle. Keep it in step with that advice.

import reconcile { KeyRange, Look, WantedMap, Work }

// With so few keys and workers, they often meet.
type SmallKey = Int where 0 <= it < 2
type WorkerId = Int where 0 <= it < 2

// A worker can't tell the two timeouts apart.
type Outcome = written | rejected | timed_out_before_write | timed_out_after_write

type Worker =
  | idle
  | about_to_write(Work<Int, Bool>)
  | has_written(Work<Int, Bool>)
  | in_doubt(Work<Int, Bool>)
  | late(Int)  // It may have written this key, and its work was refused.

// A listing that takes time. It has found nothing until the device has been read.
type Listing { look: Look<Int>, opened_at: Int, found: Map<Int, Bool>? = none }

// The listing of the whole device comes after the workers' own.
const whole_device = 2

type Site {
  map: WantedMap<Int, Bool> = WantedMap.new(),
  replacement_count: Int = 0,
  device: [Bool?; 2] = [none, none],
  workers: [Worker; 2] = [:idle, :idle],
  is_in_reach: Bool = true,
  uses_looks: Bool = false,  // Without looks, what is seen is reported at once.
  listings: [Listing?; 3] = [none, none, none],
  opening_count: Int = 0,
}

fn Site.lose_contact(edit self) {
  @is_in_reach = false
  @map.forget_range(KeyRange {})
}

fn Site.regain_contact(edit self) {
  @is_in_reach = true
  if @uses_looks {
    if @listings[whole_device].take() is some(lost) {
      @map.close_look(lost.look) catch :wrong_map {}
    }

    _ = @advance_listing(whole_device, KeyRange {})
  } else {
    @map.report_listing(KeyRange {}, @read_device(KeyRange {}))
  }
}

fn Site.read_device(self, range: KeyRange<Int>) -> Map<Int, Bool> {
  var listing = Map<Int, Bool>()
  for key, held in @device {
    if range.has(key) and held is some(value) { listing[key] = value }
  }

  listing
}

// Opens a look, reads the device or reports the page, whichever is next. Returns true once the map
// has taken the page. If it was made anew meanwhile, the listing has to begin again.
fn Site.advance_listing(edit self, id: Int, range: KeyRange<Int>) -> Bool {
  listing = @listings[id].take() else {
    @opening_count += 1
    @listings[id] = Listing { look: @map.open_look(range), opened_at: @opening_count }
    return false
  }

  found = listing.found else {
    @listings[id] = Listing { ..listing, found: @read_device(range) }
    return false
  }

  @map.report_page(listing.look, range, found) catch :wrong_map { return false }
  @map.close_look(listing.look)
  true
}

// Makes the map anew, while its workers carry on.
fn Site.replace_map(edit self) {
  @replacement_count += 1
  previous = replace(edit @map, WantedMap.new("site#{@replacement_count}"))
  for key in 0..2 {
    if previous.wanted(key) is some(value) { @map.want(key, value) }
  }

  if @is_in_reach { @regain_contact() }
}

// Moves a worker's look at a key on by one stage, and returns true once it has been reported.
fn Site.look_at(edit self, id: WorkerId, key: Int) -> Bool {
  if @uses_looks {
    return @advance_listing(id, KeyRange { low: :included(key), high: :included(key) })
  }

  if @device[key] is some(value) { @map.report(key, value) } else { @map.report_absent(key) }
  true
}

// Takes the key's worker to be lost, though it's only slow.
fn Site.give_up_on(edit self, key: Int) {
  if @map.work_on(key) is some(work) { @map.release(work) }
}

// Moves a worker on by one stage. The outcome counts only if that stage is its write.
fn Site.advance(edit self, id: WorkerId, outcome: Outcome = :written) {
  if @is_in_reach { @workers[id] = @next_stage(id, @workers[id], outcome) }
}

fn Site.next_stage(edit self, id: WorkerId, worker: Worker, outcome: Outcome) -> Worker {
  match worker {
    :idle => if @map.next(1) is [key] { :about_to_write(@map.start(key)) } else { :idle }
    :about_to_write(work) => @write(work, outcome)
    :has_written(work) => {
      @map.finish(work) catch :already_ended | :wrong_map { return :late(work.key) }
      :idle
    }
    :in_doubt(work) => {
      if not @look_at(id, work.key) { return worker }
      @map.release(work) catch :already_ended | :wrong_map { return :late(work.key) }
      :idle
    }
    :late(key) => {
      // Only the opening has to wait. Work may start again while the look is open.
      if @listings[id] is none and @map.work_on(key) is not none { return worker }
      if not @look_at(id, key) { return worker }
      :idle
    }
  }
}

fn Site.write(edit self, work: Work<Int, Bool>, outcome: Outcome) -> Worker {
  if outcome is :written | :timed_out_after_write { @device[work.key] = work.wanted }
  match outcome {
    :written => :has_written(work)
    :timed_out_before_write | :timed_out_after_write => :in_doubt(work)
    :rejected => {
      // It wrote nothing, so being late does no harm.
      @map.release(work) catch :already_ended | :wrong_map {}
      :idle
    }
  }
}

// Lets the workers run, with nothing more going wrong, until they have nothing to do.
fn Site.run_until_done(edit self) {
  if not @is_in_reach { @regain_contact() }
  while not @map.is_done()
      or @workers.any(worker => worker is not :idle)
      or @listings[whole_device] is not none {
    for id in 0..2 { @advance(id) }
    if @listings[whole_device] is not none { _ = @advance_listing(whole_device, KeyRange {}) }
  }
}

fn Site.expect_to_end_as_wanted(self) {
  var later = copy self
  later.run_until_done()
  expect later.device == [@map.wanted(0), @map.wanted(1)]
}

fn settled_site(uses_looks: Bool) -> Site {
  var site = Site { uses_looks }
  site.map.want(0, true)
  site.run_until_done()
  site
}

test "a removal that timed out isn't lost" {
  var site = settled_site(each(false, true))
  site.map.unwant(0)
  site.advance(0)
  site.advance(0, :timed_out_before_write)
  site.expect_to_end_as_wanted()
}

test "a key that is unwanted while its device is out of reach is still removed" {
  var site = settled_site(each(false, true))
  site.lose_contact()
  site.map.unwant(0)
  site.expect_to_end_as_wanted()
}

test "a late write of an old value is undone, even if it lands during its successor's work" {
  var site = Site { uses_looks: each(false, true) }
  site.map.want(0, true)
  site.advance(0)
  site.give_up_on(0)
  site.map.want(0, false)
  for _ in 0..2 { site.advance(1) }  // The successor starts and writes.
  for _ in 0..3 { site.advance(0) }  // The late worker writes over that, is refused, and recovers.
  site.expect_to_end_as_wanted()
}

test "a write by a worker of the old map is undone, even if it lands during the new map's work" {
  var site = Site { uses_looks: each(false, true) }
  site.map.want(0, true)
  site.advance(0)
  site.replace_map()
  site.map.want(0, false)
  for _ in 0..2 { site.advance(1) }  // The new map's worker starts and writes.
  for _ in 0..3 { site.advance(0) }  // The old map's writes over that, is refused, and recovers.
  site.expect_to_end_as_wanted()
}

type Event =
  | want(SmallKey, Bool)
  | unwant(SmallKey)
  | advance(WorkerId, Outcome)
  | advance_twice(WorkerId, Outcome)
  | give_up_on(SmallKey)
  | toggle_contact
  | replace_map
  | advance_listing

fn Site.apply(edit self, event: Event) {
  match event {
    :want(key, value) => @map.want(key, value)
    :unwant(key) => @map.unwant(key)
    :advance(id, outcome) => @advance(id, outcome)
    :advance_twice(id, outcome) => for _ in 0..2 { @advance(id, outcome) }
    :give_up_on(key) => @give_up_on(key)
    :toggle_contact => if @is_in_reach { @lose_contact() } else { @regain_contact() }
    :replace_map => @replace_map()
    :advance_listing => if @uses_looks and @is_in_reach {
      _ = @advance_listing(whole_device, KeyRange {})
    }
  }
}

test "whatever goes wrong, the device ends up as wanted" (events: List<Event>) {
  var site = settled_site(each(false, true))
  for event in events {
    site.apply(event)
    site.expect_to_end_as_wanted()
  }
}

// Tells apart any two sites that could behave differently at key 0. The ids of attempts and looks
// and the names of maps are left out, or there would be no end to them.
fn Site.fingerprint(self) -> Text {
  workers = @workers.map(worker => match worker {
    :idle => "idle"
    :about_to_write(work) => "about to write {@describe(work)}"
    :has_written(work) => "has written {@describe(work)}"
    :in_doubt(work) => "in doubt about {@describe(work)}"
    :late(_) => "late"
  })

  listings = @listings.map(listing => listing.map(open => @describe_listing(open)))
  map = (@map.wanted(0), @map.observed(0), @map.work_count())
  "{(map, @device[0], @is_in_reach, workers, listings)}"
}

fn Site.describe_listing(self, listing: Listing) -> Text {
  stage = if listing.found is none { "opened" } else { "read" }
  var map = copy @map
  other_value = @map.observed(0) != :present(true)
  map.report_page(listing.look, KeyRange {}, Map.of_pairs([(0, other_value)])) catch :wrong_map {
    return "{stage}, for an old map"
  }

  if map.observed(0) == @map.observed(0) { return "{stage}, with newer news" }
  earlier = @listings.map(other => other is some(open) and open.opened_at < listing.opened_at)
  "{stage}, after {earlier}, with {[listing.found?.get(0)]}"
}

fn Site.describe(self, work: Work<Int, Bool>) -> Text {
  var map = copy @map
  map.release(work) catch refusal { return "{[work.wanted]}, {refusal.name}" }
  "{[work.wanted]}, in progress"
}

// A late write takes more events in just the right order than a generated list tends to have.
fn expect_every_state_to_end_as_wanted(
  take first: Site,
  worker_count: Int,
  lists_device_slowly: Bool,
) {
  var events: List<Event> = [
    :want(0, true),
    :want(0, false),
    :unwant(0),
    :give_up_on(0),
    :toggle_contact,
    :replace_map,
  ]
  if lists_device_slowly { events.push(:advance_listing) }
  for outcome in Outcome.all {
    for id in 0..worker_count { events.push(:advance(id, outcome)) }
  }

  var seen = Set<Text>(), waiting: List<Site> = [first]
  while waiting.pop() is some(site) {
    for event in events {
      var next = copy site
      next.apply(event)
      while not lists_device_slowly and next.listings[whole_device] is not none {
        _ = next.advance_listing(whole_device, KeyRange {})
      }

      if seen.add(next.fingerprint()) {
        next.expect_to_end_as_wanted()
        waiting.push(next)
      }
    }
  }
}

test "every state that two workers can get one key into ends with the device as wanted" {
  set_time_limit(120s)
  expect_every_state_to_end_as_wanted(
    Site { uses_looks: each(false, true) },
    2,
    lists_device_slowly: false,
  )
}

// With a second worker there are 900,000 states, which take two minutes.
test "so does every state that one worker and a slow listing of the device can get it into" {
  expect_every_state_to_end_as_wanted(Site { uses_looks: true }, 1, lists_device_slowly: true)
}
