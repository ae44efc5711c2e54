import reconcile { WantedMap }

type Device = WantedMap<Text, Int>

// Its firmware is at 1, and should be at 2.
fn outdated(take device: Device) -> Device {
  device.want("fw", 2)
  device.report("fw", 1)
  device
}

test "a map and its work have the name that it was given" (name: Text) {
  var device = outdated(Device.new(name))
  expect device.start("fw").map_name == name and device.name() == name
}

test "an unnamed map and its work have the empty name" {
  var device = outdated(Device.new())
  expect device.start("fw").map_name == "" and device.name() == ""
}

test "a copy has the same name, and takes the original's work" {
  var original = outdated(Device.new("a"))
  work = original.start("fw")
  var copied = copy original
  expect copied.name() == "a" and copied.work_on("fw")?.map_name == "a"
  expect copied.all_work().map(listed => listed.map_name) == ["a"]
  copied.finish(work)
  expect copied.status("fw") == :settled
  expect original.work_on("fw") is not none and original.status("fw") == :different
}

test "another map's work can't be finished, and each map still finishes its own" {
  var a = outdated(Device.new("a")), b = outdated(Device.new("b"))
  on_a = a.start("fw")
  on_b = b.start("fw")
  expect b.finish(on_a) fails :wrong_map
  expect b.observed("fw") == :present(1) and b.status("fw") == :different
  expect b.work_count() == 1 and not b.is_done()
  a.finish(on_a)
  b.finish(on_b)
  expect a.is_done() and b.is_done()
}

test "another map's work can't free a key for a second worker" {
  var a = outdated(Device.new("a")), b = outdated(Device.new("b"))
  on_a = a.start("fw")
  _ = b.start("fw")
  expect b.release(on_a) fails :wrong_map
  expect b.next(5).is_empty()
  expect b.start("fw") fails :already_started
}

test "another map's removal doesn't make a key absent" {
  var a = outdated(Device.new("a")), b = outdated(Device.new("b"))
  a.unwant("fw")
  removal = a.start("fw")
  _ = b.start("fw")
  expect b.finish(removal) fails :wrong_map
  expect b.observed("fw") == :present(1)
}

test "work that has ended is still another map's, even to a map that holds nothing" {
  var a = outdated(Device.new("a")), b = Device.new("b")
  work = a.start("fw")
  a.finish(work)
  expect a.finish(work) fails :already_ended
  expect b.finish(work) fails :wrong_map
  expect b.release(work) fails :wrong_map
}

test "a map that is made anew with a new name refuses the old map's work" {
  var lamp = outdated(Device.new("lamp#1"))
  old_work = lamp.start("fw")
  lamp = Device.new("lamp#2")
  lamp.want("fw", 3)
  new_work = lamp.start("fw")
  expect lamp.finish(old_work) fails :wrong_map
  expect lamp.release(old_work) fails :wrong_map
  expect lamp.status("fw") == :unknown
  lamp.finish(new_work)
  expect lamp.status("fw") == :settled and lamp.observed("fw") == :present(3)
}

test "names have to match exactly, and an unnamed map is no exception" {
  var a = outdated(Device.new("a"))
  var other = outdated(each(Device.new(), Device.new("A"), Device.new("a "), Device.new("ab")))
  on_a = a.start("fw")
  on_other = other.start("fw")
  expect a.finish(on_other) fails :wrong_map
  expect a.release(on_other) fails :wrong_map
  expect other.finish(on_a) fails :wrong_map
  expect other.release(on_a) fails :wrong_map
}

test "maps with the same name can't be told apart" {
  name = each("", "a")
  var first = outdated(Device.new(name)), second = outdated(Device.new(name))
  own = second.start("fw")
  second.finish(first.start("fw"))
  expect second.is_done()
  expect second.finish(own) fails :already_ended
}
