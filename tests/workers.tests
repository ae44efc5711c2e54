// Several workers drive a device toward what is wanted, while a user keeps changing their mind.

import reconcile { KeyRange, Look, WantedMap, Work }
import sim
import tasks

// A value of none asks for the key to be removed.
type Wish { key: Int where 0 <= it < 4, value: Bool?, delay_ms: u8 }

type Site {
  map: WantedMap<Int, Bool> = WantedMap.new(),
  device: Map<Int, Bool> = Map(),
  wishes: Map<Int, Bool> = Map(),
  busy_keys: Set<Int> = Set(),
  is_user_done: Bool = false,
}

shared port Shared = Site {
  wish,
  user_leaves,
  take_work,
  write,
  end_work,
  is_over,
  open_look,
  read_device,
  report_page,
  close_look,
}

fn Site.wish(edit self, key: Int, value: Bool?) {
  if value is some(wanted) {
    @map.want(key, wanted)
    @wishes[key] = wanted
  } else {
    @map.unwant(key)
    _ = @wishes.swap_remove(key)
  }
}

fn Site.user_leaves(edit self) { @is_user_done = true }

fn Site.take_work(edit self) -> Work<Int, Bool>? {
  key = try @map.next(1).first()
  if not @busy_keys.add(key) { panic("two workers have the same key") }
  @map.start(key) catch _ { panic("a key from `next` couldn't be started") }
}

fn Site.write(edit self, key: Int, value: Bool?) {
  if @device.get(key) == value { panic("a write was needless") }
  if value is some(wanted) { @device[key] = wanted } else { _ = @device.swap_remove(key) }
}

fn Site.end_work(edit self, work: Work<Int, Bool>, has_succeeded: Bool) {
  _ = @busy_keys.swap_remove(work.key)
  (if has_succeeded { @map.finish(work) } else { @map.release(work) }) catch _ {
    panic("work that was in progress couldn't be ended")
  }

  if @map.status(work.key) == :settled and @device.get(work.key) != @wishes.get(work.key) {
    panic("a key is settled, and the device has something else")
  }
}

fn Site.is_over(self) -> Bool {
  if @map.is_done() and @device != @wishes { panic("the map is done, and the device isn't") }
  @map.is_done() and @is_user_done
}

fn Site.open_look(edit self) -> Look<Int> { @map.open_look(KeyRange {}) }

fn Site.read_device(self, range: KeyRange<Int>) -> Map<Int, Bool> {
  @device.filter((key, _) => range.has(key))
}

fn Site.report_page(edit self, look: Look<Int>, range: KeyRange<Int>, listing: Map<Int, Bool>) {
  @map.report_page(look, range, listing) catch _ { panic("an open look's page was refused") }
  for key in @map.keys(:settled) {
    if not @busy_keys.has(key) and @device.get(key) != @wishes.get(key) {
      panic("a page settled a key, and the device has something else")
    }
  }
}

fn Site.close_look(edit self, look: Look<Int>) {
  @map.close_look(look) catch _ { panic("an open look couldn't be closed") }
}

fn pause(ms: Int) { _ = tasks.sleep(Duration.from_ms(ms)) }

fn run_user(wishes: [Wish]) {
  for wish in wishes {
    pause(wish.delay_ms)
    Shared.wish(wish.key, wish.value)
  }

  Shared.user_leaves()
}

fn run_worker() {
  var failures_left = 3
  while not Shared.is_over() {
    pause(20)
    work = Shared.take_work() else continue
    pause(Sim.below(100))
    will_succeed = failures_left == 0 or Sim.below(3) > 0
    if will_succeed { Shared.write(work.key, work.wanted) } else { failures_left -= 1 }
    pause(Sim.below(100))
    Shared.end_work(work, will_succeed)
  }
}

fn run_lister() {
  halves: List<KeyRange<Int>> = [KeyRange { high: :included(1) }, KeyRange { low: :excluded(1) }]
  while not Shared.is_over() {
    look = Shared.open_look()
    for half in halves {
      pause(Sim.below(50))
      listing = Shared.read_device(half)
      pause(20 + Sim.below(300))
      Shared.report_page(look, half, listing)
    }

    Shared.close_look(look)
  }
}

fn listed_site() -> Site {
  var site = Site { device: Map.of_pairs([(0, true), (1, false)]) }
  site.map.report_listing(KeyRange {}, site.device) catch _ { panic("every key is in range") }
  site
}

test "the device ends up as wanted, and no key has two workers" (wishes: List<Wish>)
    with Shared = listed_site() {
  _ = tasks.map_index(4, task => if task == 0 { run_user(wishes) } else { run_worker() })
  expect Shared.is_over()
}

test "two slow listers cause no needless write, and settle no key wrongly" (wishes: List<Wish>)
    with Shared = listed_site() {
  _ = tasks.map_index(6, task => match task {
    0 => run_user(wishes)
    1 | 2 => run_lister()
    else => run_worker()
  })

  expect Shared.is_over()
}
