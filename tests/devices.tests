// Follows the README's advice on devices with rules of their own, and checks that no wanted file is
// ever removed, and that the device ends as wanted. Keep `Caller` in step with that advice.

import reconcile { Bound, KeyRange, OutsideRange, WantedMap, report_folder }

type Files = WantedMap<Text, Int>
type Entry = (Text, Int)

type Device { entries: List<Entry> = [], ignores_case: Bool = false, sorts_by_bytes: Bool = false }

fn Device.takes_as_same(self, a: Str, b: Str) -> Bool {
  a == b or (@ignores_case and a.equals_no_case_ascii(b))
}

fn Device.is_inside(self, name: Str, folder: Str) -> Bool {
  @takes_as_same(name.first_bytes(folder.size), folder)
}

fn Device.find(self, name: Str) -> Int? {
  @entries.find_where(((held, _)) => @takes_as_same(held, name))
}

// A file that is already there keeps its spelling.
fn Device.write(edit self, name: Str, value: Int) {
  if @find(name) is some(at) { @entries[at].1 = value } else { @entries.push((name, value)) }
}

// An entry whose name ends with "/" is a folder's marker, and the whole folder goes with it.
fn Device.remove(edit self, name: Str) {
  @entries = @entries.filter(((held, _)) => {
    not if name.ends_with("/") { @is_inside(held, name) } else { @takes_as_same(held, name) }
  })
}

fn Device.list_folder(self, folder: Str) -> (List<Entry>, List<Text>) {
  var files = List<Entry>(), subfolders = List<Text>()
  for (name, value) in @entries.filter(((name, _)) => @is_inside(name, folder)) {
    if name[folder.size..].find('/') is some(at) {
      subfolders.push_unique(name[..=folder.size + at])
    } else {
      files.push((name, value))
    }
  }

  (files, subfolders)
}

// Lists everything, oldest first unless it sorts. The first piece has one, the next two, and so on.
fn Device.list_in_pieces(self) -> List<List<Entry>> {
  var pieces = List<List<Entry>>(), rest = copy @entries
  if @sorts_by_bytes { rest.sort() }
  while not rest.is_empty() {
    later = rest.split_off(min(pieces.size + 1, rest.size))
    pieces.push(replace(edit rest, later))
  }

  pieces
}

type Caller { device: Device, wishes: List<Entry>, map: Files = Files.new() }

fn Caller.new(device: Device, wishes: List<Entry>) -> Caller {
  var caller = Caller { device, wishes }
  for (name, value) in wishes { caller.map.want(caller.key_of(name), value) }
  caller
}

fn Caller.key_of(self, name: Str) -> Text {
  if @device.ignores_case { name.lower_ascii() } else { name }
}

fn Caller.listing_of(self, entries: [Entry]) -> Map<Text, Int> {
  files = entries.filter(((name, _)) => not name.ends_with("/"))
  Map.of(files, ((name, value)) => (@key_of(name), value))
}

fn Caller.walk(edit self) {
  var waiting: List<Text> = [""]
  while waiting.pop() is some(folder) {
    (files, names) = @device.list_folder(folder)
    subfolders = names.map(name => @key_of(name))
    report_folder(edit @map, folder, @listing_of(files), subfolders)
    @expect_nothing_wrongly_missing()
    waiting.append(subfolders)
  }
}

fn Caller.list_all(edit self) {
  is_in_map_order = @device.sorts_by_bytes and not @device.ignores_case
  look = @map.open_look(KeyRange {})
  var low: Bound<Text> = :unbounded, gathered = List<Entry>()
  for piece in @device.list_in_pieces() {
    if is_in_map_order {
      last = @key_of(piece[piece.size - 1].0)
      @map.report_page(look, KeyRange { low, high: :included(last) }, @listing_of(piece))
      @expect_nothing_wrongly_missing()
      low = :excluded(last)
    } else {
      gathered.extend(piece)
    }
  }

  @map.report_page(look, KeyRange { low }, @listing_of(gathered))
  @expect_nothing_wrongly_missing()
  @map.close_look(look)
}

fn Caller.expect_nothing_wrongly_missing(self) {
  expect @map.keys(:missing).all(key => @device.find(key) is none)
}

// This is the loop of the README's first example.
fn Caller.work(edit self) {
  var after: Text? = none
  while @map.next(1, after) is [key] {
    after = key
    work = @map.start(key)
    held = @wishes_on_device()
    if work.wanted is some(value) { @device.write(key, value) } else { @device.remove(key) }
    expect Set.of(@wishes_on_device()).has_all(Set.of(held))
    @map.finish(work)
  }
}

fn Caller.wishes_on_device(self) -> List<Entry> {
  @wishes.filter(((name, _)) => @device.find(name) is not none)
}

test "keys are compared exactly, so two spellings are two keys" {
  var files = Files.new()
  files.want("README", 2)
  report_folder(edit files, "", Map.of_pairs([("readme", 1)]), [])
  expect files.keys(:missing) == ["README"] and files.keys(:surplus) == ["readme"]
}

test "a device that ignores case keeps a file that is wanted under another spelling" {
  var caller = Caller.new(Device { entries: [("readme", 1)], ignores_case: true }, [("README", 2)])
  caller.walk()
  caller.work()
  expect caller.device.entries == [("readme", 2)] and caller.map.is_done()
}

test "a folder that is spelled in two ways is walked as one" {
  device = Device { entries: [("A/a", 1), ("a/b", 1)], ignores_case: true }
  var caller = Caller.new(device, [("a/a", 1), ("A/B", 1)])
  caller.walk()
  expect caller.map.keys(:settled) == ["a/a", "a/b"] and caller.map.is_done()
}

test "a folder's marker is one of its own files, and not its parent's" {
  var files = Files.new()
  report_folder(edit files, "d/", Map.of_pairs([("d/", 0)]), [])
  report_folder(edit files, "", Map(), ["d/"])
  expect files.keys(:surplus) == ["d/"]
  report_folder(edit files, each("", "d/"), Map(), [])
  expect files.observed("d/") == :absent
}

test "a marker that is listed is a key like any other" {
  var files = Files.new()
  files.want("d/a", 1)
  report_folder(edit files, "d/", Map.of_pairs([("d/a", 1), ("d/", 0)]), [])
  expect files.next(10) == ["d/"] and files.status("d/") == :surplus
}

test "the marker of a folder that is in use isn't offered for removal" {
  var caller = Caller.new(Device { entries: [("d/", 0), ("d/a", 1)] }, [("d/a", 1)])
  caller.walk()
  expect caller.map.next(10).is_empty()
  expect caller.map.keys(:settled) == ["d/a"] and caller.map.is_done()
}

test "texts are in the order of their bytes, whatever order a device lists them in" {
  ascending: List<Text> = [
    "",
    "B",
    "a",
    "a10",
    "a9",
    "d.txt",
    "d/a",
    "d0",
    "z",
    "é",
    "\u{ffff}",
    "\u{10000}",
  ]
  var files = Files.new()
  for key in ascending.reversed() { files.want(key, 1) }
  expect files.keys(:unknown) == ascending

  look = files.open_look(KeyRange {})
  files.report_page(look, KeyRange { high: :included("a") }, Map.of_pairs([("a", 1)]))
  expect files.keys(:missing) == ["", "B"]
  next = KeyRange<Text> { low: :excluded("a") }
  expect files.report_page(look, next, Map.of_pairs([("B", 1)])) fails OutsideRange {}
}

test "a listing whose pieces come in another order makes no present key missing" {
  entries: List<Entry> = [("a", 1), ("B", 1), ("c", 1)]
  var caller = Caller.new(Device { entries }, entries)
  expect caller.device.list_in_pieces() == [[("a", 1)], [("B", 1), ("c", 1)]]
  caller.list_all()
  expect caller.map.keys(:settled) == ["B", "a", "c"] and caller.map.is_done()
}

// Some of these differ only in case, and "." and "_" sort before "/" and between the two cases.
const words: List<Text> = ["a", "A", "b", "B", "a.", "_"]

type Word = Int where 0 <= it < 6
type File { top: Word?, subfolder: Word?, name: Word, value: Int }

type Tree = List<File> where it.size <= 30

fn File.folder(self) -> Text {
  [@top, @subfolder].filter_map(word => word.map(at => "{words[at]}/")).join("")
}

fn Device.holding(take self, files: [File]) -> Device {
  for file in files { @write(file.folder() + words[file.name], file.value) }
  self
}

test "whatever a device holds, it loses no wanted file and ends as wanted" (
  held: Tree,
  marked: Tree,
  wanted: Tree,
) {
  empty = Device { ignores_case: each(false, true), sorts_by_bytes: each(false, true) }
  goal = empty.holding(wanted)
  var device = empty.holding(held)
  for file in marked {
    if file.folder() != "" { device.write(file.folder(), 0) }
  }

  var caller = Caller.new(device, goal.entries)
  if each(false, true) { caller.list_all() } else { caller.walk() }
  caller.work()
  expect caller.map.is_done()
  expect caller.device.entries.count(((name, _)) => not name.ends_with("/")) == goal.entries.size
  for (name, value) in goal.entries {
    expect caller.device.find(name) is some(at) and caller.device.entries[at].1 == value
  }
}
