# Open questions about the spec
None. The owner has decided these:
- **Is a forgotten key that isn't wanted still removed?** Only once a report shows that it's there, since a withdrawn report is no ground for deleting anything. So the map can be done while the device still has it.
- **Are reports ordered by when they were seen?** Only a look's pages, which count as of its opening. A plain report counts when it arrives, and finishing work is one. So an old plain listing can settle a key that has changed since, and a `finish` replaces any report or page that arrived during its work.
- **Are tests enough for the merging of ranges, and for other types of key and value?** Yes.
- **Is a `Work` tied to its map?** Yes, by a name that the caller gives the map. Maps with the same name, including copies and unnamed maps, can't be told apart.
- **What is a wanted key before anything has been reported about it?** It can't be missing, since nobody has said that it's absent. So there is a fifth status, `unknown`, which counts as outstanding.
- **Does a key that is neither wanted nor seen have a status?** No. There's no end to such keys, so they are in no list and no count. A surplus key leaves the map when it's removed, and doesn't become settled.
- **Is "being worked on" a status?** No, since a status has to match a comparison of the two sides. It's a separate mark, and a marked key stays in its status list.
- **Is work outdated if the wanted value changed and then changed back?** No. Values are compared, and not versions, since both sides then really do agree.

# Rules that must always hold
1. Each key that is wanted or seen is in exactly one status list, the one that a fresh comparison of its two sides gives.
2. Counts are exact.
3. A key is judged absent only by an explicit report, or by a complete listing, a folder's listing or a page that covers it.
4. Finishing work for an outdated wanted value never marks the key settled.
5. The next keys are the outstanding ones that nobody is working on. None is skipped, and no key is given to two workers at once.
6. A call that is refused changes nothing.
7. A prefix is taken as it's written, so a listing of "a/" covers neither "a" nor "ab/x".
8. A key that is neither wanted nor present is remembered only for a report or a `forget` that named it, or for work in progress. Finishing work counts as a report.
9. A map never finishes or releases work from a map with another name, and refusing it changes nothing.
10. A map accepts its own work for as long as that is in progress, whatever other maps' work it was offered meanwhile.
11. A map's name never changes, and all its work and looks have that name.
12. A page never overrides newer news, so it never undoes work that finished after its look was opened.
13. A page sets every other key that it covers, and none that it doesn't cover. It covers the keys in both its own range and its look's.
14. The order in which different looks' pages arrive makes no difference to what ends up observed.
15. Opening or closing a look changes no key, and an open look neither holds up work nor keeps the map from being done.
16. A look that has been closed, or is from a map with another name, is refused. It never passes for a later look.
17. News is freed once the looks that were open when it came are closed.
18. A folder's listing covers the keys that start with the folder, except those that start with a subfolder that it names. It sets no other key, and is news of no other. As a page, it covers only those in its look's range.
19. Reporting every folder of an unchanging tree, from the top down, ends with the map observing just what one complete listing would give.
20. Reporting a small folder is quick, however large the map, apart from the keys that it has to change and each piece of the open looks' news where it covers. News of a whole range is one piece, however many keys it holds.
21. A program with no claims of its own can be released whatever its types of key and value, since it has none of the package's to prove. So a function with a `proved require` is never `pub`, which would make every caller's release prove it again.
22. A caller who follows README.md's advice on devices with rules of their own never removes a wanted file, and ends with the device as wanted. The map itself knows none of those rules, so it compares keys exactly, takes a listed marker as a key like any other, and goes by its own order for ranges.

# Other rules
- Work stays in progress until it's finished or released, even if its key settles or leaves the map meanwhile.
- A range whose ends are the wrong way around has no keys, and isn't an error.
- A value that isn't equal to itself, such as a NaN, never settles.
- While a key is being worked on, `start` fails with `:already_started`, even if the key has nothing left to do.
- Names are compared byte for byte, so "a" and "A" differ. The empty name of an unnamed map is a name like any other, and doesn't match the rest.
- Work with another name fails with `:wrong_map` even if it has ended, and whatever the map holds for its key.
- A name costs no memory for keys that aren't being worked on.
- A `Work` owns its `map_name`, so it isn't `Plain`, even if its key and value are.
- A page whose range has no key in common with its look's covers nothing, and isn't an error unless it lists a key.
- A look from another map with the same name can pass for one of the map's own, as work can. Its pages still cover no key outside the range that it was opened at.
- A file's or a subfolder's name may be empty. So the key "d/" is a file of the folder "d/", the key "" is a file of the top, and "d//" is a subfolder of "d/". Names such as "." and ".." mean nothing special.
- Naming a subfolder says nothing about the keys in it. If it was gone and is named again, they stay absent until they're reported.
