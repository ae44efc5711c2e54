import reconcile { WantedMap }

type Device = WantedMap<Text, Int>

// Its firmware is at 1, and should be at 2.
fn outdated(take device: Device) -> Device {
  device.want("fw", 2)
  device.report("fw", 1)
  device
}

test "a map and its work have the name that it was given" (name: Text) {
  var device = outdated(Device.new(name))
  expect device.start("fw").map_name == name and device.name() == name
}

test "an unnamed map and its work have the empty name" {
  var device = outdated(Device.new())
  expect device.start("fw").map_name == "" and device.name() == ""
}

test "a copy has the same name, and takes the original's work" {
  var original = outdated(Device.new("a"))
  work = original.start("fw")
  var copied = copy original
  expect copied.name() == "a" and copied.work_on("fw")?.map_name == "a"
  expect copied.all_work().map(listed => listed.map_name) == ["a"]
  copied.finish(work)
  expect copied.status("fw") == :settled
  expect original.work_on("fw") is not none and original.status("fw") == :different
}
