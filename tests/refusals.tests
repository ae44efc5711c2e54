import reconcile { KeyRange, LookRefusal, NotOneFolder, OutsideRange, WantedMap, WorkRefusal }

type Files = WantedMap<Text, Int>

test "each refusal says why" {
  expect WorkRefusal.all.map(refusal => "{refusal.name}: {refusal}") == [
    "nothing_to_do: the key isn't outstanding",
    "already_started: the key is already being worked on",
    "already_ended: the work has already been finished or released",
    "wrong_map: the work belongs to another map",
  ]

  expect LookRefusal.all.map(refusal => "{refusal.name}: {refusal}") == [
    "wrong_map: the look belongs to another map",
    "already_closed: the look has already been closed",
  ]

  expect "{OutsideRange {}}" == "the listing has a key that is outside its range"
  expect "{NotOneFolder {}}" == "the listing isn't of one folder"
}

test "a key that is being worked on is refused as started, even once it has nothing to do" {
  var map = Files.new()
  map.want("lamp", 80)
  work = map.start("lamp")
  if each(true, false) { map.report("lamp", 80) } else { map.unwant("lamp") }
  expect map.start("lamp") fails :already_started
  map.release(work)
  expect map.start("lamp") fails :nothing_to_do
}

fn look_and_work(edit files: Files, edit other: Files, is_look_first: Bool) {
  if is_look_first {
    files.report_page(other.open_look(KeyRange {}), KeyRange {}, Map())
  }

  files.finish(other.start("k"))
}

test "one function can pass on the refusals of both a look and work" {
  var a = Files.new("a"), b = Files.new("b")
  b.want("k", 1)
  var messages = List<Text>()
  for is_look_first in [true, false] {
    look_and_work(edit a, edit b, is_look_first) catch refusal { messages.push("{refusal}") }
  }

  expect messages == ["the look belongs to another map", "the work belongs to another map"]
}
