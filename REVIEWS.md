# Reviews

## 2027-01-07, at d88295e

### Bug: a binary file that's cut short at the end of an embedded list is accepted
The recipe then replaces the target's whole file with garbage, with no warning. To make the input:

    import plistlib, pathlib
    def b(v): return plistlib.dumps(v, fmt=plistlib.FMT_BINARY, sort_keys=False)
    view = b({"icon size": 64, "window x": 310, "sort": "name"})
    def dock(hide):
        return b({"autohide": hide, "tilesize": 48, "orientation": "left", "view": view,
                  "toolbar": b(["back", "forward", "search"]), "recent": ["a.txt", "b.txt"]})
    for name, contents in dict(before=dock(False), after=dock(True)[:170], target=dock(False)).items():
        pathlib.Path(name).mkdir()
        pathlib.Path(name, "dock.plist").write_bytes(contents)

AFTER's file has the first 170 of its 318 bytes, and ends where `view` does.

**The right answer** is exit code 1 and no recipe, as for a cut at any other byte of this file.
NOTES.md says that a damaged file stops the run, and rule 2 that the recipe has nothing that I didn't
make.

**What it did.** Both commands exit with 0, and print nothing on standard error:

    $ prefcopy extract before after --idle before --idle before --out recipe
    set dock.plist to "潷⁸味潲", stored as binary
    $ prefcopy apply recipe target --out copy
    dock.plist: changed

copy/dock.plist holds just that string, and none of the target's six settings. As an idle snapshot,
the cut file makes the real edit to `autohide` be left out. As BEFORE, it makes the file be set whole.

It's rare, since the cut has to fall on that very byte, and plain plistlib misreads the file too. Of
200 drawn files that were cut there, 101 were accepted.

A related case, which a user is less likely to have: two binary lists joined end to end,
`b({"n": 1}) + b({"n": 2})`, are read as just the first. As a target, that should be refused, but the
copy silently loses the second list. As a data value whose second half becomes `b({"n": 3})`, it
should be listed as a change, but gives `no changes to copy`.

### For the owner to decide
Each of these is as README.md or NOTES.md says. I saw each, and each could hurt.
1. **A value that goes whole gets past `--exclude`.** If `v:frame` changes and the dictionary `old`
   is removed, `--exclude '*:frame'` leaves out the first, but the target loses its `old:frame`, and
   keys that only it has. There's no warning, since the pattern matched something else. Should a
   pattern that matches inside such a value get one?
2. **A new key among churning ones is copied.** With recent files stored as keys, which came and went
   while idle, the recipe still has `set recent:salaries.xls`. That takes a private name to other
   machines, unless you think to exclude `recent`.
3. **A keyed archive replaces the target's when only its format changed.** The same archive as XML in
   BEFORE and binary in AFTER gives `set k to data of 92 bytes`, and the target loses its own. As with
   `array of 1 item`, the line doesn't show what's being copied.
4. **Excluding a new item's name turns a swap into a removal.** If Spark replaces Mail,
   `--items apps=tile:id --exclude 'apps:*:tile'` removes Mail and adds nothing. There's a warning,
   and the exit code is 0. This bears on the first open question in NOTES.md.
5. **A ByHost file is created under the first machine's id.** `apply` says `created`, with no warning,
   and the target's own file doesn't get the edit.
6. **XML can turn into binary without a word.** One date with a fraction of a second makes both the
   recipe and the copy of an XML target binary, so neither can be read in a text editor.
7. **A listed key with a star is a wildcard when it's pasted into `--exclude`.** Excluding `a*` also
   leaves out `ab`, which does show as `left out:`.

### What I tried without finding a bug
- 3,000 drawn cases against a model of my own, with `--idle`, `--include`, `--exclude` and `--items`
  together, names inside embedded dictionaries, odd keys and values, and a second `apply`.
- Patterns with each ASCII character and some others. Odd, long and non-UTF-8 file names. XML in
  other encodings, an empty environment and another time zone.
- Two binary and two XML files cut at every byte, which found the bug, and 1,500 with random bytes
  changed, none of which caused a panic.
- Links, a pipe as a snapshot, an `--out` that exists or is inside the target, and a recipe as a
  target and inside a snapshot.
- The edges of the limits on depth, 3,000 files, 30,000 embedded lists and 300 MB of data. The slowest
  was a 20 MB file of 1.2 million values, at 20 s to extract and 48 s to apply. A new dictionary of
  20,000 keys took 14 s to extract where the idle snapshots had an array of 50,000 items in its
  place, which is out of proportion, but not a likely input.
