# Reviews

## 2027-01-08, at 41ef362 (after folders)
**No bug found.**

### What I tried
All of it was through a caller that adds the package, as a user would.
- About 220,000 random edits of every kind in 4,000 maps, against a separate model written from the documents. Every refusal, observation, list, count, `next` and `is_done` agreed. The names included "", ".", "..", NUL, "\\", "%2F", both forms of "é", U+D7FF and U+10FFFF. There were reversed ranges, overlapping and closed looks, ended work and malformed folders.
- Folders whose values are optional, `()`, NaN or -0.0, and keys that are byte lists or the extreme Ints.
- A tree 5,000 folders deep (1.4 s), a million subfolders repeated (0.5 s) or descending (2.9 s), and 200,000 looks whose pages came newest first (4.4 s).
- Folders that come and go while looks forever overlap. Peak memory was no more than 14 MB after 500,000 rounds, as after 10,000.

### For the owner to decide
These follow from rules that README.md or NOTES.md gives, but could hurt a user. I saw each one.
1. **Should a map be done in the middle of a walk?** On a new map, report the folder "" with the subfolder "d/", and never report "d/", as when listing it fails. `is_done()` is true, whatever surplus files "d/" has. No call says which folders are still to be reported.
2. **Should keys be missing in a subfolder that has just appeared?** Report "" as empty, then again with the subfolder "d/", and want d/a = 1. It's `:missing`, and not `:unknown`, though nobody has looked in "d/". A worker that creates missing files without checking would overwrite one that is there. The same goes for a subfolder that was gone and is back.
3. **Is a small folder's page quick enough when it leaves out a large subfolder with newer news?** The ticket says "quick, however large the map", and NOTES.md's rule 20 adds an exception for news.
   - Want a million keys in "p/", open a look at all keys, and call `forget_range(with_prefix("p/"))`. Each of that look's pages of "", with one file and no subfolders, takes 220 ms and changes nothing in "p/". With a thousand keys it takes 0.16 ms. So one piece of news is enough to make it depend on the map's size.
   - After later looks had reported 200,000 folders in "p/", such a page took 1.5 s.
4. **Should a folder's marker be offered for removal?** Want d/a = 1, and report "d/" with d/a = 1 and the object "d/" as a file, as README.md advises. `next` gives "d/" as surplus, though the folder holds a wanted file. On a store where deleting that name deletes the folder, d/a would go too. The caller has to want the marker or leave it out.
5. **Should a lost look keep news from outside its range?** After a listing of all keys, leave a look open at the one key "a". A million other keys that come and go then take about 100 MB, in a map that is empty and done.

The owner has already accepted four more, in NOTES.md, and each behaves as it says there: an old plain listing (a folder's too) can settle a key that has changed, a forgotten surplus key doesn't keep the map from being done, unnamed maps take each other's work, and types other than Text and Int are only tested.
