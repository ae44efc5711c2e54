# Reviews

## 2027-01-08, at 41ef362 (after folders)
**No bug found.**

### What I tried
All of it was through a caller that adds the package, as a user would.
- About 220,000 random edits of every kind in 4,000 maps, against a separate model written from the documents. Every refusal, observation, list, count, `next` and `is_done` agreed. The names included "", ".", "..", NUL, "\\", "%2F", both forms of "é", U+D7FF and U+10FFFF. There were reversed ranges, overlapping and closed looks, ended work and malformed folders.
- Folders whose values are optional, `()`, NaN or -0.0, and keys that are byte lists or the extreme Ints.
- A tree 5,000 folders deep (1.4 s), a million subfolders repeated (0.5 s) or descending (2.9 s), and 200,000 looks whose pages came newest first (4.4 s).
- Folders that come and go while looks forever overlap. Peak memory was no more than 14 MB after 500,000 rounds, as after 10,000.

### For the owner to decide
These follow from rules that README.md or NOTES.md gives, but could hurt a user. I saw each one.
1. **Should a map be done in the middle of a walk?** On a new map, report the folder "" with the subfolder "d/", and never report "d/", as when listing it fails. `is_done()` is true, whatever surplus files "d/" has. No call says which folders are still to be reported.
2. **Should keys be missing in a subfolder that has just appeared?** Report "" as empty, then again with the subfolder "d/", and want d/a = 1. It's `:missing`, and not `:unknown`, though nobody has looked in "d/". A worker that creates missing files without checking would overwrite one that is there. The same goes for a subfolder that was gone and is back.
3. **Is a small folder's page quick enough when it leaves out a large subfolder with newer news?** The ticket says "quick, however large the map", and NOTES.md's rule 20 adds an exception for news.
   - Want a million keys in "p/", open a look at all keys, and call `forget_range(with_prefix("p/"))`. Each of that look's pages of "", with one file and no subfolders, takes 220 ms and changes nothing in "p/". With a thousand keys it takes 0.16 ms. So one piece of news is enough to make it depend on the map's size.
   - After later looks had reported 200,000 folders in "p/", such a page took 1.5 s.
4. **Should a folder's marker be offered for removal?** Want d/a = 1, and report "d/" with d/a = 1 and the object "d/" as a file, as README.md advises. `next` gives "d/" as surplus, though the folder holds a wanted file. On a store where deleting that name deletes the folder, d/a would go too. The caller has to want the marker or leave it out.
5. **Should a lost look keep news from outside its range?** After a listing of all keys, leave a look open at the one key "a". A million other keys that come and go then take about 100 MB, in a map that is empty and done.

The owner has already accepted four more, in NOTES.md, and each behaves as it says there: an old plain listing (a folder's too) can settle a key that has changed, a forgotten surplus key doesn't keep the map from being done, unnamed maps take each other's work, and types other than Text and Int are only tested.

## 2027-01-08, at cb09863 (a second review)
**One bug found.** It stops a caller from shipping. I saw no wrong answer from the map.

### Bug: with some ordinary types, such as Int keys and Int values, a caller can't be released
In a new project, run `stet add PATH/TO/THIS/FOLDER local/reconcile`, write this as src/main.stet, and run `stet release`.

```stet
import local/reconcile { WantedMap }

fn main() {
  var lamps = WantedMap<Int, Int>.new()
  lamps.want(1, 80)
  lamps.report(1, 80)
  Console.print("{lamps.count(:settled)} settled")
}
```

**The right answer** is a released program that prints "1 settled". SPEC.md asks for a package that other programs import, and README.md says that a key can be "any type that has `<` and can be a Map's key". The owner accepted that other types are only tested, and not that they can't be shipped.

**What happens** is that it exits with 1 and builds nothing, though the caller has no claim or `must` line of its own:

```
release: FAILED: 4 claims aren't proved (deps/local.reconcile/sides.stet:91, deps/local.reconcile/sides.stet:93, deps/local.reconcile/sides.stet:97 and 1 more).
```

It did so every time, also with `--fresh` or `--thorough`, and the caller's `stet prove` fails too. `stet check`, `run` and `build` pass, so a user finds out late. The package's own release passes.

**A second input is refused for other claims,** four of them in range_map.stet, so try both. Import `KeyRange` too, and make this the body of `main`:

```stet
var files = WantedMap<List<Text>, Int>.new()
files.want(["d", "a"], 1)
files.report_listing(KeyRange {}, Map())
Console.print("{files.count(:missing)} missing")
```

I tried to release a small caller that wants, lists, works and uses a look, once for each of these:

| Release | Key and value |
|-|-|
| Refused, in sides.stet | `<Int, Int>`, `<Int, Bool>`, `<Int, F64>`, `<i128, i128>` |
| Refused, in range_map.stet | Int values, with keys of `List<Text>`, `List<Int>`, `List<u32>`, a record that holds a `List<Text>`, or `[Text; 2]` (also in key_range.stet) |
| Passed | Text keys with each of eight types of value. `<Int, Text>`, `<u32, u8>`, `<u64, u64>`, `<List<u8>, Int>`, `<(Text, Text), Int>` and seven more pairs |

README.md's three examples can be released too.

### What else I tried
- Random edits against a separate model, for twelve pairs of types, natively and as JavaScript. They included tuples, records, arrays, nested optionals, a value with its own `==`, and two runs of 2,000,000 steps over 30,000 keys. Everything agreed, and editing a copy left the map alone.
- Two workers and two listers on four cores, sharing one map for 800,000 rounds. No page undid a write.
- Ten million keys wanted in descending order, listed, settled and removed (13 s), 100,000 small maps (160 MB), values of 4 KB and 100 MB, and repeated walks beside a lost look, whose time and memory leveled off.
- Telling the four types of refusal apart in one `catch`.

### For the owner to decide
These are beside the five above. Each follows the documented rules, and I saw each one.
1. **Should README.md warn of a device that spells names its own way?** Take one that ignores case and holds "readme". Want "README", report the folder, and run the loop of README.md's first example. It writes "README" and then removes "readme", which is the same file. The device is left empty, with the key settled and `is_done()` true.
2. **Should it say that a long listing has to come in the map's order?** Want a, B and c, on a device that has them and lists them in that order. A first page that ends at `:included("a")`, as README.md advises, makes B missing. The next page is refused with `OutsideRange`, but B stays missing.
3. **Should a map be done before its first listing has come?** Want a, open a look at all keys, and start and finish a, which `next` offers though it's unknown. `is_done()` is true, whatever surplus keys the device has. README.md warns of this after forgetting and during a walk, but not for a new map.
4. **Should a large folder be taken in pieces?** Want d/a and d/b. Give one look's `report_folder_page` the folder "d/" with d/a and a surplus file, and then again with d/b. Both are accepted, d/a becomes missing, and the surplus file drops out of the map. README.md says to gather the pieces first, but the call's name invites this.
5. **Should an empty subfolder that nobody wants be surplus?** Want the file d, where the device has d/x. `next` offers d before the removal of d/x, and never offers the emptied "d/". On a device where a file and a folder can't share a name, d can't be written until the caller removes that folder unasked.
