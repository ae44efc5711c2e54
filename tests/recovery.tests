// Follows the README's advice on what to do when things go wrong, and checks that the device really
// is as wanted once the map is done and the workers are idle. Keep it in step with that advice.

import reconcile { KeyRange, WantedMap, Work }

// With so few keys and workers, they often meet.
type SmallKey = Int where 0 <= it < 2
type WorkerId = Int where 0 <= it < 2

// A worker can't tell the two timeouts apart.
type Outcome = written | rejected | timed_out_before_write | timed_out_after_write

type Worker =
  | idle
  | about_to_write(Work<Int, Bool>)
  | has_written(Work<Int, Bool>)
  | in_doubt(Work<Int, Bool>)
  | late(Int)  // It may have written this key, and its work was refused.

type Site {
  map: WantedMap<Int, Bool> = WantedMap.new(),
  replacement_count: Int = 0,
  device: [Bool?; 2] = [none, none],
  workers: [Worker; 2] = [:idle, :idle],
  is_in_reach: Bool = true,
}

fn Site.lose_contact(edit self) {
  @is_in_reach = false
  @map.forget_range(KeyRange {})
}

fn Site.regain_contact(edit self) {
  @is_in_reach = true
  var listing = Map<Int, Bool>()
  for key, held in @device {
    if held is some(value) { listing[key] = value }
  }

  @map.report_listing(KeyRange {}, listing)
}

// Makes the map anew, while its workers carry on.
fn Site.replace_map(edit self) {
  @replacement_count += 1
  previous = replace(edit @map, WantedMap.new("site#{@replacement_count}"))
  for key in 0..2 {
    if previous.wanted(key) is some(value) { @map.want(key, value) }
  }

  if @is_in_reach { @regain_contact() }
}

fn Site.look_at(edit self, key: Int) {
  if @device[key] is some(value) { @map.report(key, value) } else { @map.report_absent(key) }
}

// Takes the key's worker to be lost, though it's only slow.
fn Site.give_up_on(edit self, key: Int) {
  if @map.work_on(key) is some(work) { @map.release(work) }
}

// Moves a worker on by one stage. The outcome counts only if that stage is its write.
fn Site.advance(edit self, id: WorkerId, outcome: Outcome = :written) {
  if @is_in_reach { @workers[id] = @next_stage(@workers[id], outcome) }
}

fn Site.next_stage(edit self, worker: Worker, outcome: Outcome) -> Worker {
  match worker {
    :idle => if @map.next(1) is [key] { :about_to_write(@map.start(key)) } else { :idle }
    :about_to_write(work) => @write(work, outcome)
    :has_written(work) => {
      @map.finish(work) catch :already_ended | :wrong_map { return :late(work.key) }
      :idle
    }
    :in_doubt(work) => {
      @look_at(work.key)
      @map.release(work) catch :already_ended | :wrong_map { return :late(work.key) }
      :idle
    }
    :late(key) => {
      if @map.work_on(key) is not none { return worker }
      @look_at(key)
      :idle
    }
  }
}

fn Site.write(edit self, work: Work<Int, Bool>, outcome: Outcome) -> Worker {
  if outcome is :written | :timed_out_after_write { @device[work.key] = work.wanted }
  match outcome {
    :written => :has_written(work)
    :timed_out_before_write | :timed_out_after_write => :in_doubt(work)
    :rejected => {
      // It wrote nothing, so being late does no harm.
      @map.release(work) catch :already_ended | :wrong_map {}
      :idle
    }
  }
}

// Lets the workers run, with nothing more going wrong, until they have nothing to do.
fn Site.run_until_done(edit self) {
  if not @is_in_reach { @regain_contact() }
  while not @map.is_done() or @workers.any(worker => worker is not :idle) {
    for id in 0..2 { @advance(id) }
  }
}

fn Site.expect_to_end_as_wanted(self) {
  var later = copy self
  later.run_until_done()
  expect later.device == [@map.wanted(0), @map.wanted(1)]
}

fn settled_site() -> Site {
  var site = Site {}
  site.map.want(0, true)
  site.run_until_done()
  site
}

test "a removal that timed out isn't lost" {
  var site = settled_site()
  site.map.unwant(0)
  site.advance(0)
  site.advance(0, :timed_out_before_write)
  site.expect_to_end_as_wanted()
}

test "a key that is unwanted while its device is out of reach is still removed" {
  var site = settled_site()
  site.lose_contact()
  site.map.unwant(0)
  site.expect_to_end_as_wanted()
}

test "a late write of an old value is undone, even if it lands during its successor's work" {
  var site = Site {}
  site.map.want(0, true)
  site.advance(0)
  site.give_up_on(0)
  site.map.want(0, false)
  for _ in 0..2 { site.advance(1) }  // The successor starts and writes.
  for _ in 0..3 { site.advance(0) }  // The late worker writes over that, is refused, and recovers.
  site.expect_to_end_as_wanted()
}

test "a write by a worker of the old map is undone, even if it lands during the new map's work" {
  var site = Site {}
  site.map.want(0, true)
  site.advance(0)
  site.replace_map()
  site.map.want(0, false)
  for _ in 0..2 { site.advance(1) }  // The new map's worker starts and writes.
  for _ in 0..3 { site.advance(0) }  // The old map's writes over that, is refused, and recovers.
  site.expect_to_end_as_wanted()
}

type Event =
  | want(SmallKey, Bool)
  | unwant(SmallKey)
  | advance(WorkerId, Outcome)
  | advance_twice(WorkerId, Outcome)
  | give_up_on(SmallKey)
  | toggle_contact
  | replace_map

fn Site.apply(edit self, event: Event) {
  match event {
    :want(key, value) => @map.want(key, value)
    :unwant(key) => @map.unwant(key)
    :advance(id, outcome) => @advance(id, outcome)
    :advance_twice(id, outcome) => for _ in 0..2 { @advance(id, outcome) }
    :give_up_on(key) => @give_up_on(key)
    :toggle_contact => if @is_in_reach { @lose_contact() } else { @regain_contact() }
    :replace_map => @replace_map()
  }
}

test "whatever goes wrong, the device ends up as wanted" (events: List<Event>) {
  var site = settled_site()
  for event in events {
    site.apply(event)
    site.expect_to_end_as_wanted()
  }
}

// Tells apart any two sites that could behave differently at key 0. The ids of attempts and the
// names of maps are left out, or there would be no end to them.
fn Site.fingerprint(self) -> Text {
  workers = @workers.map(worker => match worker {
    :idle => "idle"
    :about_to_write(work) => "about to write {@describe(work)}"
    :has_written(work) => "has written {@describe(work)}"
    :in_doubt(work) => "in doubt about {@describe(work)}"
    :late(_) => "late"
  })

  "{(@map.wanted(0), @map.observed(0), @map.work_count(), @device[0], @is_in_reach, workers)}"
}

fn Site.describe(self, work: Work<Int, Bool>) -> Text {
  var map = copy @map
  map.release(work) catch refusal { return "{[work.wanted]}, {refusal.name}" }
  "{[work.wanted]}, in progress"
}

// A late write takes more events in just the right order than a generated list tends to have.
test "every state that two workers can get one key into ends with the device as wanted" {
  var events: List<Event> = [
    :want(0, true),
    :want(0, false),
    :unwant(0),
    :give_up_on(0),
    :toggle_contact,
    :replace_map,
  ]
  for outcome in Outcome.all { events.append([:advance(0, outcome), :advance(1, outcome)]) }

  var seen = Set<Text>(), waiting: List<Site> = [Site {}]
  while waiting.pop() is some(site) {
    for event in events {
      var next = copy site
      next.apply(event)
      if seen.add(next.fingerprint()) {
        next.expect_to_end_as_wanted()
        waiting.push(next)
      }
    }
  }
}
