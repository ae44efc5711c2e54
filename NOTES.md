# Open questions about the spec
None. The owner has decided these:
- **Is a forgotten key that isn't wanted still removed?** Only once a report shows that it's there, since a withdrawn report is no ground for deleting anything. So the map can be done while the device still has it.
- **Are reports ordered by when they were seen?** No. A plain report counts when it arrives, and finishing work is one. So an old listing can settle a key that has changed since, and a `finish` replaces any report that arrived during its work. Saying when a look was taken is separate work.
- **Are tests enough for the merging of ranges, and for other types of key and value?** Yes.
- **Is a `Work` tied to its map?** Yes, by a name that the caller gives the map. Maps with the same name, including copies and unnamed maps, can't be told apart.
- **What is a wanted key before anything has been reported about it?** It can't be missing, since nobody has said that it's absent. So there is a fifth status, `unknown`, which counts as outstanding.
- **Does a key that is neither wanted nor seen have a status?** No. There's no end to such keys, so they are in no list and no count. A surplus key leaves the map when it's removed, and doesn't become settled.
- **Is "being worked on" a status?** No, since a status has to match a comparison of the two sides. It's a separate mark, and a marked key stays in its status list.
- **Is work outdated if the wanted value changed and then changed back?** No. Values are compared, and not versions, since both sides then really do agree.

# Rules that must always hold
1. Each key that is wanted or seen is in exactly one status list, the one that a fresh comparison of its two sides gives.
2. Counts are exact.
3. A key is judged absent only by an explicit report, or by a complete listing that covers it.
4. Finishing work for an outdated wanted value never marks the key settled.
5. The next keys are the outstanding ones that nobody is working on. None is skipped, and no key is given to two workers at once.
6. A call that is refused changes nothing.
7. A prefix is taken as it's written, so a listing of "a/" covers neither "a" nor "ab/x".
8. A key that is neither wanted nor present is remembered only for a report or a `forget` that named it, or for work in progress.
9. A map never finishes or releases work from a map with another name, and refusing it changes nothing.
10. A map accepts its own work for as long as that is in progress, whatever other maps' work it was offered meanwhile.
11. A map's name never changes, and all its work has that name.

# Other rules
- Work stays in progress until it's finished or released, even if its key settles or leaves the map meanwhile.
- A range whose ends are the wrong way around has no keys, and isn't an error.
- A value that isn't equal to itself, such as a NaN, never settles.
- While a key is being worked on, `start` fails with `:already_started`, even if the key has nothing left to do.
- Names are compared byte for byte, so "a" and "A" differ. The empty name of an unnamed map is a name like any other, and doesn't match the rest.
- Work with another name fails with `:wrong_map` even if it has ended, and whatever the map holds for its key.
- A name costs no memory for keys that aren't being worked on.
- A `Work` owns its `map_name`, so it isn't `Plain`, even if its key and value are.
