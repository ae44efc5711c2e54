import reconcile { LookRefusal, NotOneFolder, OutsideRange, WantedMap, WorkRefusal }

test "each refusal says why" {
  expect WorkRefusal.all.map(refusal => "{refusal.name}: {refusal}") == [
    "nothing_to_do: the key isn't outstanding",
    "already_started: the key is already being worked on",
    "already_ended: the work has already been finished or released",
    "wrong_map: the work belongs to another map",
  ]

  expect LookRefusal.all.map(refusal => "{refusal.name}: {refusal}") == [
    "wrong_map: the look belongs to another map",
    "already_closed: the look has already been closed",
  ]

  expect "{OutsideRange {}}" == "the listing has a key that is outside its range"
  expect "{NotOneFolder {}}" == "the listing isn't of one folder"
}

test "a key that is being worked on is refused as started, even once it has nothing to do" {
  var map = WantedMap<Text, Int>.new()
  map.want("lamp", 80)
  work = map.start("lamp")
  if each(true, false) { map.report("lamp", 80) } else { map.unwant("lamp") }
  expect map.start("lamp") fails :already_started
  map.release(work)
  expect map.start("lamp") fails :nothing_to_do
}
