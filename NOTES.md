# Rules that must always hold
1. Each key that is wanted or present is in exactly one status list, the one that a fresh comparison of its two sides gives, and the counts are exact.
2. A key is judged absent only by an explicit report, or by a listing that covers it. Finishing work counts as a report.
3. A listing sets the keys that it covers and no others, and is news of no others. A range's listing covers that range, and a prefix is taken as it's written, so "a/" covers neither "a" nor "ab/x". A folder's listing covers the keys that start with the folder, except those that start with a subfolder that it names. As a page, either kind covers only those of its keys that are in its look's range.
4. A page sets every key that it covers, except those with newer news. So it never undoes work that finished after its look was opened, and the order in which different looks' pages arrive makes no difference to what ends up observed.
5. Reporting every folder of an unchanging tree, from the top down, ends with the map observing just what one complete listing would give.
6. Finishing work for an outdated wanted value never marks the key settled.
7. The next keys are the outstanding ones that nobody is working on. None is skipped, and no key is given to two workers at once.
8. A map's name never changes, and all its work and looks have that name. It refuses those with another name. It accepts its own until the work has ended or the look is closed, whatever else it was offered meanwhile, and after that neither passes for a later one.
9. Opening or closing a look changes no key, and an open look neither holds up work nor keeps the map from being done.
10. A call that is refused changes nothing.
11. A key that is neither wanted nor present is remembered only for a report or a `forget` that named it, or for work in progress. News is freed once the looks that were open when it came are closed.
12. Reporting a small folder is quick, however large the map, apart from the keys that it has to change and each piece of the open looks' news where it covers. News of a whole range is one piece, however many keys it holds.
13. A program with no claims of its own can be released whatever its types of key and value, since it has none of the package's to prove. So a function with a `proved require` is never `pub`, which would make every caller's release prove it again.
14. A caller who follows README.md's advice on devices with rules of their own never removes a wanted file, and ends with the device as wanted.

# Other rules
- Being worked on isn't a status, so the key stays in its status list.
- Work stays in progress until it's finished or released, even if its key settles or leaves the map meanwhile. Until then `start` fails with `:already_started`, even if the key has nothing left to do.
- Work isn't outdated if the wanted value changed and then changed back, since values are compared, and not versions.
- A `finish` replaces any report or page of its key that arrived during the work.
- A range whose ends are the wrong way around has no keys, and a page whose range has no key in common with its look's covers none. Neither is an error unless a key is listed.
- Maps' names are compared byte for byte, so "a" and "A" differ. The empty name of an unnamed map is a name like any other, and doesn't match the rest.
- If a look from another map with the same name passes for one of the map's own, its pages still cover no key outside the range that it was opened at.
- A `Work` owns its `map_name`, so it isn't `Plain`, even if its key and value are.
- A file's or a subfolder's name may be empty. So the key "d/" is a file of the folder "d/", the key "" is a file of the top, and "d//" is a subfolder of "d/". Names such as "." and ".." mean nothing special.
