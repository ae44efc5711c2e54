# reconcile
This Stet package is for sync tools and device managers, which keep asking what still needs doing. It gives you a map with a wanted side and an observed side for every key. You edit the wanted values, and report what the device really has. The map keeps live lists of the keys that are missing, surplus, different and settled, so you never compare two whole maps. It doesn't talk to the device itself.

## A first program
This program brings the lamps in a hall to the levels that are wanted. In your project's folder, run `stet add PATH/TO/THIS/FOLDER local/reconcile`. Then save the program as src/main.stet, and run `stet run src/main.stet`.

```stet
import local/reconcile { WantedMap, with_prefix }

fn main() {
  var lamps = WantedMap<Text, Int>.new()
  lamps.want("hall/ceiling", 80)
  lamps.want("hall/desk", 30)

  // This is everything in the hall, so the desk lamp is missing and the floor lamp is surplus.
  found = Map<Text, Int>.of_pairs([("hall/ceiling", 80), ("hall/floor", 10)])
  lamps.report_listing(with_prefix("hall/"), found)

  // One pass over what is outstanding. With `after`, a key that fails doesn't hold up the others.
  var after: Text? = none
  while lamps.next(1, after) is [key] {
    after = key
    work = lamps.start(key)
    if send(work.key, work.wanted) { lamps.finish(work) } else { lamps.release(work) }
  }

  Console.print("{lamps.count(:settled)} settled, done: {lamps.is_done()}")
}

// Stands in for a call to the device. False means that it's known to have changed nothing.
fn send(lamp: Str, level: Int?) -> Bool {
  Console.print(if level is some(percent) { "set {lamp} to {percent}" } else { "remove {lamp}" })
  true
}
```
It prints:
```
set hall/desk to 30
remove hall/floor
2 settled, done: true
```
demo/main.stet is a longer example, in which a file is edited during its upload.

**Keys are compared exactly.** On a device that ignores case, this loop can remove a file that you want. So read [Devices with rules of their own](#devices-with-rules-of-their-own) before you use it on files.

The next section has the everyday calls. Read the others when you need to:
- [list a device while workers write to it](#looks), or [a folder at a time](#folders);
- [know when you're really done](#what-is_done-cant-know);
- [recover from a timeout, a lost worker or a lost connection](#recovering-from-failures);
- [keep several maps apart](#several-maps);
- [use a device with its own spelling, markers or order](#devices-with-rules-of-their-own);
- [plan for time and memory](#time-and-memory), or [release your program](#releasing-your-program);
- see [what's proved](#whats-proved) and [what's only tested](#whats-only-tested), or [change the package](#changing-this-package).

## Everyday use
A `WantedMap<K, V>` has keys of type K and values of type V. A key can be any type that has `<` and can be a Map's key, and a value any that has `==`. But read [Releasing your program](#releasing-your-program) before you choose an unusual one.

### Statuses
A key's status comes from comparing its two sides.

| | Nothing reported | Absent | Present |
|-|-|-|-|
| **Wanted** | `:unknown` | `:missing` | `:settled` if the values are equal, or else `:different` |
| **Not wanted** | none | none | `:surplus` |

Every status but `:settled` is *outstanding*. A value that isn't equal to itself, such as a NaN, never settles, so a map that wants one is never done.

### Saying what you want and what you see
| Call | What it does |
|-|-|
| `new(name)`, `name()` | Makes an empty map, or reads its name. The name is any text, and is `""` if you leave it out. It never changes, and a copy of the map has it too. |
| `want(key, value)`, `unwant(key)` | Edits the wanted side. |
| `report(key, value)`, `report_absent(key)` | Reports one key. |
| `report_listing(range, listing)` | Reports all that exists in a range, as a `Map` of keys and values. The range's other keys are absent, even those that you only want later. It fails with `OutsideRange` if a listed key isn't in the range. |
| `forget(key)`, `forget_range(range)` | Withdraws reports, such as when a device has been out of reach. |

A range is `KeyRange {}` for all keys, `with_prefix("a/")`, or one with ends of your own, such as `KeyRange { low: :excluded(previous), high: :included(last) }` for a page of a long listing. Ranges go by the map's order, so **split a listing at its pages' last keys only if it comes in that order.** Otherwise keys that are there become missing. See [Order](#order).

**A plain report counts when it arrives.** The map has no clock, so an old listing can settle a key that has changed since. If anything else can happen while you ask the device, open a [look](#looks) first, and report the answer as its page.

### Reading what needs doing
| Call | What it does |
|-|-|
| `status(key)`, `wanted(key)`, `observed(key)` | Reads one key's status, its wanted value, or what was observed, which is `:unknown`, `:absent` or `:present(value)`. |
| `keys(status, limit, after)`, `count(status)` | Reads a status list in key order, or its size. `limit` and `after` are optional. |
| `next(limit, after)`, `ready_count()` | Reads the outstanding keys that nobody is working on, in key order, or their number. Only `after` is optional. |
| `is_done()` | Says whether nothing is outstanding and no work is in progress. Open looks don't count. See [what it can't know](#what-is_done-cant-know). |

### Doing the work
| Call | What it does |
|-|-|
| `start(key)` | Marks a key as being worked on, and returns a `Work` with its `key`, its `status`, its `map_name` and the `wanted` value, which is none for a removal. It fails with `:already_started` or `:nothing_to_do`. |
| `finish(work)` | Ends the work, and reports that the key is now as `work.wanted` says. |
| `release(work)` | Ends the work, and reports nothing. Both fail with `:wrong_map` if `work.map_name` isn't exactly the map's name, and otherwise with `:already_ended` if the work has ended. |
| `work_on(key)`, `all_work()`, `work_count()` | Reads the work in progress, so that you can release that of a lost worker. |

If you want another value by the time that you finish, the key is outstanding again. **If you only looked at a key,** report what you saw and `release` the work, since `finish` says that you wrote it.

## Looks
Workers can keep writing while a device is listed. A *look* marks the moment when the listing began, and each answer that you report under it is a *page*. Open a look before you ask the device, report what comes back in one page or [several](#order), and close the look however it ends.

```stet
import local/reconcile { WantedMap, with_prefix }

fn main() {
  var lamps = WantedMap<Text, Int>.new()
  lamps.want("hall/ceiling", 80)
  lamps.want("hall/desk", 30)

  // Open the look, and only then ask the device. Its answer will be slow to arrive.
  look = lamps.open_look(with_prefix("hall/"))
  answer = list_hall()

  // Meanwhile, a worker turns up the desk lamp.
  work = lamps.start("hall/desk")
  lamps.finish(work)

  // The answer still has the desk lamp at 10, but that doesn't undo the work.
  if answer is some(found) { lamps.report_page(look, look.range, found) }
  lamps.close_look(look)

  Console.print("settled: {lamps.keys(:settled).join(", ")}")
  Console.print("next: {lamps.next(10).join(", ")}")
}

// Stands in for a call to the device. None means that it failed.
fn list_hall() -> Map<Text, Int>? {
  Map<Text, Int>.of_pairs([("hall/ceiling", 80), ("hall/desk", 10), ("hall/floor", 10)])
}
```
It prints:
```
settled: hall/ceiling, hall/desk
next: hall/floor
```

| Call | What it does |
|-|-|
| `open_look(range)` | Says that a listing is about to begin, and returns a `Look` with its `range` and its `map_name`. Any number may be open. |
| `report_page(look, range, listing)` | Reports all that a look found in a range. It covers the keys in both that range and the look's. It fails as `close_look` does, and otherwise with `OutsideRange` if a listed key isn't in both. |
| `close_look(look)` | Ends a look, whether it succeeded or not. Its pages stand, and it says nothing about other keys. It fails with `:wrong_map` if `look.map_name` isn't exactly the map's name, and otherwise with `:already_closed` if the look has been closed. |
| `all_looks()`, `look_count()` | Reads the open looks, oldest first, so that you can close a lost one. |

A page takes effect at once, and counts as a plain listing would have at the moment when its look was opened. So it leaves alone just the keys that have *newer news*. That's any of these since the opening, even if it only repeated what the map held:
- a `report` or `report_absent` of the key, or a `report_listing` or `report_folder` that covers it;
- a `finish` of work on it, whenever that started;
- a `forget` of it, or a `forget_range` that covers it;
- a page that covers it, from a look that was opened later, even one that has been closed.

Wanting, unwanting, starting, releasing and refused calls are no news. Where one look's pages overlap, the last to arrive wins. Work in progress stays in progress. A copy of a map has the same open looks, and continues them by itself.

## Folders
A file server or an object store answers one folder at a time, with its files and the names of its subfolders. A map with Text keys takes each answer as it comes.

```stet
import local/reconcile { WantedMap, report_folder }

fn main() {
  var site = WantedMap<Text, Int>.new()
  for path in ["index.html", "img/logo.png", "news/today.html"] { site.want(path, 1) }

  // Walk the tree from its top. That has no "news/", so all that was wanted there is missing.
  var waiting: List<Text> = [""]
  while waiting.pop() is some(folder) {
    (files, subfolders) = list_folder(folder)
    report_folder(edit site, folder, files, subfolders)
    waiting.append(subfolders)
  }

  Console.print("settled: {site.keys(:settled).join(", ")}")
  Console.print("missing: {site.keys(:missing).join(", ")}")
  Console.print("surplus: {site.keys(:surplus).join(", ")}")
}

// Stands in for a call to the device.
fn list_folder(folder: Str) -> (Map<Text, Int>, List<Text>) {
  match folder {
    "" => (Map.of_pairs([("index.html", 1)]), ["img/"])
    "img/" => (Map.of_pairs([("img/logo.png", 1), ("img/old.png", 1)]), ["img/drafts/"])
    else => (Map(), [])
  }
}
```
It prints:
```
settled: img/logo.png, index.html
missing: news/today.html
surplus: img/old.png
```

These two are functions that you import, and not methods, since they're only for Text keys.

| Call | What it does |
|-|-|
| `report_folder(edit map, folder, files, subfolders)` | Reports all that a folder has. It fails with `NotOneFolder` if the folder, a file or a subfolder has the wrong form. |
| `report_folder_page(edit map, look, folder, files, subfolders)` | Reports that as a page of a [look](#looks), so use it if anything else can happen while you ask the device. It fails as `close_look` does, then with `NotOneFolder`, and then with `OutsideRange` if a file isn't in the look's range. A subfolder outside that range is no error. |

- **Write each name in full.** The folder is "" for the top, or ends with "/". A file is the folder and then any text without a "/". A subfolder is written as a file is, and then a "/". Subfolders may come in any order, and be repeated.
- **A folder's listing covers every key that starts with the folder, except those in the subfolders that it names.** What it covers and leaves out is absent, even if you only want it later. That includes everything in a subfolder that it doesn't name. So if the device answers in pieces, gather them first, since a second report or page of the folder replaces the first. If it fails to answer, report nothing.
- **Naming a subfolder says nothing about its keys,** which stay as they were until you report it. So if an earlier listing left the subfolder out, they stay absent until then, though files may be there. Nor does naming it make the subfolder a key.
- **An emptied folder is yours to remove.** A folder isn't a key, so `next` never offers its removal, and the map can be done while it's still there. If you want it gone, use only a call that refuses a folder with anything in it. Where a file and a folder can't share a name, you have to do that before a wanted file of that name can be written.
- **Leave out a store's marker for a folder,** such as an object called "d/". You can list it as a file of "d/", but then it's a key like any other, and `next` offers its removal even if the folder has wanted files. On some stores that deletes them all. See [Markers](#markers).

## What `is_done()` can't know
`is_done()` goes only by what you've reported. It can be true while the device isn't as you want it, at these times:
- **On a new map, before its first listing.** The map knows of no surplus key until you report one, and an open look doesn't keep it from being done. So list the device before you trust it.
- **After you forget keys.** A forgotten key that isn't wanted, then or later, has no status. So `next` won't offer its removal until a report shows that it's still there. Report those keys again before you trust it.
- **During a walk of folders.** A subfolder that you named may still have to be reported, and the map doesn't keep track of those. So finish the walk before you trust it.
- **While a late worker may have written.** The map knows nothing of a write by a worker that you gave up on, or by one of a map that this one replaced. Don't trust it until you've [asked the device again](#recovering-from-failures) about that key.

## Recovering from failures
- **If a write failed and is known to have changed nothing,** `release` the work, and `next` offers the key again.
- **If a write may or may not have happened,** as after a timeout, keep the work until that write can no longer land. Only then open a look at the key and ask the device. Report its page, and then `release` the work.
- **If a worker is lost,** find its work with `work_on` or `all_work`, and `release` it. Then follow the next point, unless you know that it wrote nothing.
- **If a worker that you gave up on may have written after all,** its `finish` or `release` is refused, and the map knows nothing of that write. Open a look at the key once that worker has stopped and no work is in progress on the key, and then ask the device and report its page. If you opened it sooner, a successor's `finish` could count as newer than your page.
- **If the device has been out of reach,** forget its keys, and report them again. Open the look for that after you forget them, since an earlier look's pages leave them unknown.
- **Give a map that is made anew a new name,** such as "lamp#2" after a reconnection, so that it refuses the old map's work and looks. Or keep the map, and call `forget_range(KeyRange {})` to start afresh. Either way, open a new look afterward, and ask the device again. Don't report an earlier answer under the new look.
- **If a worker of the old map may still have written to the device,** the new map knows nothing of that write, even if the old map accepted its `finish`. Wait until that worker has stopped, and the new map has no work in progress on the key. Only then open a look at the key on the new map, ask the device and report its page, even if the key is settled or isn't wanted there.

## Several maps
**Give each map a name of its own,** as in `WantedMap<Text, Int>.new("lamp#1")`. They then refuse each other's work and looks, and a shared pool of workers can send each `Work` back by its `map_name`.

Maps with the same name, including copies and unnamed maps, can't be told apart. One may take another's work for its own attempt at that key, and settle a key that was never written, or take another's look for one of its own.

## Devices with rules of their own
The map knows nothing of how a device spells its names, marks its folders or orders its listings. This example is safe on a store that ignores the case of ASCII letters, keeps a marker for each folder, and answers in pieces in any order.

```stet
import local/reconcile { KeyRange, WantedMap }

// Two names get the same key just if the store takes them for the same file.
fn key_of(name: Str) -> Text { name.lower_ascii() }

fn main() {
  var store = WantedMap<Text, Int>.new()
  store.want(key_of("README"), 2)
  store.want(key_of("docs/Guide"), 1)

  // Gather all the pieces, and report them as one page.
  look = store.open_look(KeyRange {})
  var found = Map<Text, Int>()
  for piece in list_store() {
    for (name, version) in piece {
      if not name.ends_with("/") { found[key_of(name)] = version }  // Leave out the markers.
    }
  }

  store.report_page(look, look.range, found)
  store.close_look(look)

  Console.print("settled: {store.keys(:settled).join(", ")}")
  Console.print("next: {store.next(10).join(", ")}")
}

// Stands in for the calls to the device.
fn list_store() -> List<List<(Text, Int)>> { [[("readme", 1)], [("Docs/", 0), ("Docs/guide", 1)]] }
```
It prints:
```
settled: docs/guide
next: readme
```

### Spelling
Keys are compared exactly, and texts byte for byte. So "README" and "readme" are two keys, and so are the two ways to write "é" in Unicode. **If your device takes two keys for one file, you can lose that file.** Say that you want "README" and it lists "readme". Then one is missing and the other surplus, so a worker writes the file and then removes it, and the map says that it's done.

- **Give each file one key.** Put every name through one function, such as `key_of` above, before the map sees it. That goes for what you want, unwant, report, forget or ask about, and for folders, subfolders, prefixes and the ends of ranges.
- **That function has to follow the device's own rule.** Two names get the same key just if the device takes them for the same file, and the key is a name of that file too. `lower_ascii` isn't enough for a device that also ignores the case of "É", or a dot at the end. If you don't know the rule, don't carry out removals.
- **Two wanted names with the same key are one file.** The later `want` wins, and unwanting either unwants both.
- **If you care how a new file is spelled,** keep each key's spelling in a table of your own, and look it up when you write.

### Markers
Some stores keep an object called "d/" to mark the folder "d/". If you report one, it's a key like any other, so it's surplus unless you want it. **Where deleting that name deletes the folder, its removal takes your wanted files with it,** and the map still has them as settled.

- **Keep markers out of the map.** Leave every object whose name ends with "/" out of every report, listing and page, and never want one. Still name the folder among its parent's subfolders. If you've reported a marker already, `forget` it.
- **The map then never makes or removes a folder.** One that has been emptied stays on the store, with its marker, and is [yours to remove](#folders).

### Order
Lists and ranges go by the keys' `<`. Texts are in the order of their UTF-8 bytes, which is that of their code points, and a text comes before any longer one that starts with it. So "B" comes before "a", "a10" before "a9", "z" before "é", and "d.txt" before "d/a". A device that ignores case, follows a language or sorts by UTF-16, by folder or by age has another order.

A page says that every other key in its range is absent, and the map can't tell that more were to come. Say that a device lists "a", and then "B" and "c". **A first page that ends at "a" makes "B" missing,** and the next is refused with `OutsideRange`, which doesn't undo that.

- **Split a listing at its pages' last keys only if you know that its keys come in the map's order.** That means the keys, and not the names that you made them from. Start the first page where the listing starts, and end the last where it ends.
- **Otherwise gather all the pieces, and report them once,** as above. Open the look before you ask for the first piece. If any piece fails, report nothing, and close the look.
- **Or list a folder or a prefix at a time,** and gather only its pieces. The order within one report makes no difference. Don't ask such a device for the names between two ends, since that isn't the map's range.

## Time and memory
Counts take constant time. A call on one key is a few searches of sorted maps. `keys` and `next` take time only for the keys that they return, and a listing for its own and for what the map holds in its range. With a million paths as keys, an edit took 1 to 8 µs, the most when keys came in no order, and a listing about 1 µs a key.

- **Absences take memory.** Outside a listed range, a reported absence or a finished removal is remembered until a listing, a page or `forget_range` covers it. So is whatever you forget inside one, with a second copy of its key if it isn't wanted.
- **Each listed range is remembered too,** and those that overlap or meet at the same key are merged. So start a page at `:excluded(9)` if the last ended at `:included(9)`, since `:included(10)` wouldn't be merged with it.
- **Each `Work` holds a copy of its map's name,** and keys that aren't being worked on hold none.

### What looks cost
- **With none open,** no news is kept, and the other calls take no more time.
- **Many open looks cost hardly more than one,** since they share the news. The map holds just a range and a number for each, and opening one takes a search of those. Each `Look` that you hold has a copy of the map's name.
- **While any is open,** each report, `finish` or `forget` takes a few more searches, whether or not a look covers it. The map keeps two copies of each key that has news, and three of each end of such a range, however often the news is repeated.
- **A page** takes time for its own keys, and for the keys and news that the map holds where it covers. Newer news of a whole range counts as one piece, however many keys it holds.
- **News is freed** once the looks that were open when it came are closed, and closing a look takes time for what it frees. So memory doesn't grow when looks forever overlap. But a look that is never closed keeps all later news, even from outside its range, so find a lost one in `all_looks()`, and close it.

With a million paths in no order, starting and finishing each took 9 µs with no look open, and 13 µs with either one or 10,000. Their news took about 200 MB, a page about 1 µs a key, and freeing it all under a second.

### What folders cost
A folder's listing takes time for its own files and subfolders, and for the keys that it changes. It never visits the subfolders that it names, nor again the keys that a listing has found missing. So a small folder is quick however large the map is, apart from the one report that finds a large subfolder gone. While looks are open, it can also take time for each piece of news where it covers, and news of a whole range is one piece. A folder of two files took 2 to 15 µs above 600,000 keys, and one with a million files and a million subfolders in no order took 13 s.

## Releasing your program
A program with no claims of its own can be released with any type of key and value that the map takes.

If it has a claim, even one that isn't about the map, its release may prove the map's claims again for its types, which takes a minute or two. That passes with Int values and keys of `Int`, `Text`, `List<Text>`, `List<Int>` or a record that holds a `List<Text>`, and with Int keys and `Bool` or `F64` values. **It's refused for keys that are arrays of texts,** such as `[Text; 2]`, so use a list there. It may be refused for other types too, so try a release early.

## What's proved
- Each key that is wanted or present is in exactly one list, the one that a fresh comparison of its two sides gives, and the counts are exact.
- A key is judged absent only after `report_absent`, a finished removal of the map's own, or a listing or a page that covers it and leaves it out.
- A range has just the keys between its ends, and `with_prefix` just the texts that start with the prefix. So a listing of "a/" says nothing about "ab/x".
- Finishing work for a value that is no longer the wanted one never settles the key, and `next` offers it again. Finishing it for the wanted value leaves the key nothing to do.
- `next` gives only outstanding keys that nobody is working on, in order, and skips none. A key has at most one worker, and work that has ended can never end a later attempt.
- A map keeps the name that it was given, and all its work has that name. It refuses work from a map with another name, with `:wrong_map`, and changes nothing. It accepts its own work until that has ended, whatever other maps' work it's offered meanwhile.
- A page never changes a key that has newer news, so it never undoes work that finished after its look was opened. It sets every other key that it covers, and none that it doesn't.
- The order in which different looks' pages arrive makes no difference, either to what is observed or to what later pages will set.
- Opening or closing a look changes no key and no work. A look is open until it's closed, and never passes for a later one. `all_looks` has just the open ones, oldest first, each with its range and the map's name.
- `report_folder` makes each listed file present. Every other key that starts with the folder becomes absent, unless it's in a subfolder that the listing names. No other key changes.
- `report_folder_page` does the same within its look's range, and keeps the rules for pages above.
- Both fail with `NotOneFolder` just when the folder, a file or a subfolder has the wrong form, unless the look is refused first.
- Once you've given `report_folder` the top and every other folder of an unchanging tree, the map observes just what one complete listing would give. That holds in any order, and whatever the map held before.
- When `is_done()` is true, every wanted key is observed with its value, and no other key is observed as present. If no other work is in progress, a pass that finishes each key from `next` makes it true.
- Each edit changes just the keys and the side that it names. A call is refused only in the cases above, with the reason given there, and then changes nothing.
- A key that is neither wanted nor present is dropped from the map, unless you reported it absent, finished its removal or gave it to `forget`. A `report_listing` or `forget_range` that covers it drops it even then. A copy may remain in work in progress, in the news for open looks, or as the end of a range.
- No news is kept once all looks are closed.
- No call hangs, and none that only reads can panic.

They're the claims in reconcile.stet and the laws in proved.stet.

### Where the proofs stop
- They're checked for Text keys and Int values. The claims of the edits in reconcile.stet, but not the laws, are also checked for `Int` and `List<Text>` keys, with Int values. They say nothing of a value that isn't equal to itself.
- They're about what you report. They can't show that a report is true or recent, or that you opened a look before you asked the device.
- They can't show that you reported every folder. See [what `is_done()` can't know](#what-is_done-cant-know).
- A map's own work or look means one with its name. They can't show that you gave your maps different names.
- They assume the claims of Stet's own libraries.
- They cover the edits that return or are refused. An edit checks at run time that its counts of keys, attempts and looks don't overflow, and would panic if one did.

## What's only tested
Tests check each of these, and no proof does.
- Each refusal's message has the right words, and a map's name is `""` if you give none.
- Listed ranges are merged, and forgotten ones are freed. A folder's listing drops the absences and forgotten keys that it covers.
- A walk in a look's pages observes what one complete page would.
- A small folder's report doesn't scan a large subfolder, whether it's named or long gone (test/small_folders.stet), and a million folders go through in time (test/million_folders.stet).
- A page doesn't scan the keys under newer news of a whole range (test/pages_over_news.stet, test/million_in_news.stet).
- News is freed while other looks stay open.
- No count, no opening of a look, and no call on a few keys or a small range scans the map, with looks open or not (test/no_scans.stet). A million keys or looks go through in time (test/million_keys.stet, test/million_looks.stet). The times above, and the memory that names and news take, were measured by hand.
- An edit can panic only where a count overflows. test/no_panics.sh checks the compiler's list of the places that can.
- The advice on timeouts, late workers, forgotten keys and maps that are made anew leaves a device as wanted (tests/recovery.tests). It's followed with looks that take time, and with plain reports that are made at once.
- The advice on devices with rules of their own loses no wanted file, makes no present key missing, and leaves the device as wanted (tests/devices.tests). The only rule of spelling that's tried is to ignore the case of ASCII letters.
- Other types of key and value work, and a program which uses them can be released (test/releases.sh). So can one with claims of its own, for the [types that are named above](#releasing-your-program) (slow/releases_with_claims.sh, which the gate doesn't run).
- The examples above print what they say, and a user can't edit a `Work` or a `Look` (test/as_a_user.sh).

The whole map is also tested against a plain model, alone and beside a map with another name, and with several workers and listers at once. Folders have a model of their own, in which their listings and pages meet other news.

## Changing this package
reconcile.stet has the types and the calls. Their workings are in wanted_map/, where listings.stet follows a listing from its call to the keys that it sets. The other modules beside reconcile.stet each do one job, which their first line gives. NOTES.md has the rules that must always hold.

The tests of what a user sees are in tests/, by subject, and those of a module's insides are beside it. The programs and scripts in test/ check speed and releases. Run `stet prove --thorough` and `stet test --thorough --scripts` after any change, and slow/releases_with_claims.sh after one to the code or its claims.
