# Reviews
The three bugs below have since been fixed. The owner has left the other behaviors as they are.

## 2027-01-07, at d88295e

### Bug: a binary file that's cut short at the end of an embedded list is accepted
The recipe then replaces the target's whole file with garbage, with no warning. To make the input:

    import plistlib, pathlib
    def b(v): return plistlib.dumps(v, fmt=plistlib.FMT_BINARY, sort_keys=False)
    view = b({"icon size": 64, "window x": 310, "sort": "name"})
    def dock(hide):
        return b({"autohide": hide, "tilesize": 48, "orientation": "left", "view": view,
                  "toolbar": b(["back", "forward", "search"]), "recent": ["a.txt", "b.txt"]})
    for name, contents in dict(before=dock(False), after=dock(True)[:170], target=dock(False)).items():
        pathlib.Path(name).mkdir()
        pathlib.Path(name, "dock.plist").write_bytes(contents)

AFTER's file has the first 170 of its 318 bytes, and ends where `view` does.

**The right answer** is exit code 1 and no recipe, as for a cut at any other byte of this file.
NOTES.md says that a damaged file stops the run, and rule 2 that the recipe has nothing that I didn't
make.

**What it did.** Both commands exit with 0, and print nothing on standard error:

    $ prefcopy extract before after --idle before --idle before --out recipe
    set dock.plist to "潷⁸味潲", stored as binary
    $ prefcopy apply recipe target --out copy
    dock.plist: changed

copy/dock.plist holds just that string, and none of the target's six settings. As an idle snapshot,
the cut file makes the real edit to `autohide` be left out. As BEFORE, it makes the file be set whole.

It's rare, since the cut has to fall on that very byte, and plain plistlib misreads the file too. Of
200 drawn files that were cut there, 101 were accepted.

A related case, which a user is less likely to have: two binary lists joined end to end,
`b({"n": 1}) + b({"n": 2})`, are read as just the first. As a target, that should be refused, but the
copy silently loses the second list. As a data value whose second half becomes `b({"n": 3})`, it
should be listed as a change, but gives `no changes to copy`.

### For the owner to decide
Each of these is as README.md or NOTES.md says. I saw each, and each could hurt.
1. **A value that goes whole gets past `--exclude`.** If `v:frame` changes and the dictionary `old`
   is removed, `--exclude '*:frame'` leaves out the first, but the target loses its `old:frame`, and
   keys that only it has. There's no warning, since the pattern matched something else. Should a
   pattern that matches inside such a value get one?
2. **A new key among churning ones is copied.** With recent files stored as keys, which came and went
   while idle, the recipe still has `set recent:salaries.xls`. That takes a private name to other
   machines, unless you think to exclude `recent`.
3. **A keyed archive replaces the target's when only its format changed.** The same archive as XML in
   BEFORE and binary in AFTER gives `set k to data of 92 bytes`, and the target loses its own. As with
   `array of 1 item`, the line doesn't show what's being copied.
4. **Excluding a new item's name turns a swap into a removal.** If Spark replaces Mail,
   `--items apps=tile:id --exclude 'apps:*:tile'` removes Mail and adds nothing. There's a warning,
   and the exit code is 0. This bears on the first open question in NOTES.md.
5. **A ByHost file is created under the first machine's id.** `apply` says `created`, with no warning,
   and the target's own file doesn't get the edit.
6. **XML can turn into binary without a word.** One date with a fraction of a second makes both the
   recipe and the copy of an XML target binary, so neither can be read in a text editor.
7. **A listed key with a star is a wildcard when it's pasted into `--exclude`.** Excluding `a*` also
   leaves out `ab`, which does show as `left out:`.

### What I tried without finding a bug
- 3,000 drawn cases against a model of my own, with `--idle`, `--include`, `--exclude` and `--items`
  together, names inside embedded dictionaries, odd keys and values, and a second `apply`.
- Patterns with each ASCII character and some others. Odd, long and non-UTF-8 file names. XML in
  other encodings, an empty environment and another time zone.
- Two binary and two XML files cut at every byte, which found the bug, and 1,500 with random bytes
  changed, none of which caused a panic.
- Links, a pipe as a snapshot, an `--out` that exists or is inside the target, and a recipe as a
  target and inside a snapshot.
- The edges of the limits on depth, 3,000 files, 30,000 embedded lists and 300 MB of data. The slowest
  was a 20 MB file of 1.2 million values, at 20 s to extract and 48 s to apply. A new dictionary of
  20,000 keys took 14 s to extract where the idle snapshots had an array of 50,000 items in its
  place, which is out of proportion, but not a likely input.

## 2027-01-07, a second review, at 0e98303
The code is the same as in the review above, so its bug is still open. The inputs below begin with:

    import plistlib, pathlib
    def b(v): return plistlib.dumps(v, fmt=plistlib.FMT_BINARY, sort_keys=False)
    def save(name, contents): pathlib.Path(name).write_bytes(contents)

Each is then run by:

    $ prefcopy extract before after --idle before --idle before --out recipe
    $ prefcopy apply recipe target --out copy

### Bug 1: one edit in a dictionary that's encoded twice replaces the target's whole dictionary
Here `view` is an embedded list whose only value is another embedded list, as when an app encodes
data that it has encoded already. That's uncommon, but it loses settings with no warning.

    def prefs(view): return b({"view": b(b(view))})
    save("before", prefs({"icon size": 48, "window x": 310}))
    save("after", prefs({"icon size": 64, "window x": 310}))
    save("target", prefs({"icon size": 48, "window x": 7, "sort": "date"}))

**The right answer** is `set view:icon size to integer 64`, and a copy that still has its own
`window x` and `sort`. SPEC.md finds edits "even inside embedded lists stored as bytes", and rule 2 in
NOTES.md says that the recipe has nothing that I didn't make. README.md says that a dictionary in both
snapshots is compared key by key, however it's stored, and names only arrays and keyed archives as
going whole.

**What it did.** It lists `set view to dictionary of 2 keys, stored as binary, stored as binary`, and
both commands exit with 0. The copy's `view` is `{"icon size": 64, "window x": 310}`, so it has the
first machine's window position, and `sort` is gone.

If `window x` changes while idle, the edit to `icon size` is left out along with it, and
`--include 'view:icon size'` is refused with "matches no change".

### Bug 2: a picture that's stored as data takes minutes, if it's an SVG with a photo in it
The picture is the same in every file, and the only edit is to `autohide`.

    logo = (b'<?xml version="1.0"?><svg><image href="data:image/png;base64,'
            + b"A" * 8_000_000 + b'"/></svg>')
    for name, hide in dict(before=False, after=True, target=False).items():
        save(name, b({"autohide": hide, "logo": logo}))

**The right answer** takes about a second. NOTES.md says that data that isn't a property list is just
data, and with the `<?xml version="1.0"?>` left off, each command takes 0.3 s.

**What it did.** The answers are right, but `extract` took 98 s and `apply` 46 s. Twice the size takes
four times as long: `extract` took 1.5, 5 and 24 s for 1, 2 and 4 MB. So it takes a picture of several
megabytes to hurt, which few preference files have.

### For the owner to decide
I saw each of these. README.md and NOTES.md allow them, but each could hurt.
1. **An embedded list that can't be read replaces the target's good one.** If AFTER's `v` lacks its
   last 5 bytes, the recipe has `set v to data of 58 bytes`, and the target loses its dictionary, with
   no warning. XML with a literal escape character goes whole too. Should data that begins like a
   property list, but can't be read as one, get a warning?
2. **A new embedded list doesn't arrive with AFTER's bytes,** even inside an array that's set whole.
   It's written afresh. So if a license is stored as data with its checksum beside it, both are
   copied, and they no longer agree.
3. **`--items` can put a new item in another place, with no warning.** Changing the languages from
   `[en, fr]` to `[en, de, fr]` gives `[en, fr, de]` on a target that's the same as BEFORE. Changing
   `[en]` to `[de]` turns a target's `[en, fr]` into `[fr, de]`, so French comes first. The only sign
   is `at the end` in the list.
4. **`--exclude` can't get past a damaged file.** The `._dock.plist` that macOS leaves beside a file on
   other disks isn't a property list. If it differs between BEFORE and AFTER, `extract` stops, even
   with `--exclude '._*'`, until you delete it from the snapshots.
5. **Cutting the last change from an `inside` by hand doesn't cancel it.** What's left means "add the
   dictionary", so a target that lacks the file gets a new one with nothing set in it.

### What I tried without finding a bug
- 4,000 drawn recipes such as a person might write, against a model of my own, with items inside
  items, embedded items, `stored as` and keyed archives. A second `apply` never changed a byte. The
  model first differed on 55 of them, and agreed on all once it took a dictionary that's encoded twice
  as one value, as in bug 1.
- Recipes whose file names have `..`, `./`, a leading slash or a NUL, which are all refused.
  Snapshots with `.GlobalPreferences.plist`, a folder named `x.plist`, and names that differ only in
  case or in how an accent is encoded.
- Six runs of `apply` to one `--out` at once, of which just one succeeded. A recipe through a pipe,
  closed or full output streams, a umask of 0, and a plistlib.py in the current folder or PYTHONPATH.
- Keys and strings with a NUL, a byte order mark or a noncharacter, and dates out to infinity and NaN.
- 80,000 removed keys, 80,000 skipped items, 20,000 embedded items, and 200 patterns on 80,000
  changes. Where I compared, four times the input took about four times as long.
- Under `ulimit -f 100`, both commands panic with "too many open files", and write nothing. I don't
  count that, since it's a limit that a user is unlikely to have, and `extract` ran at 10 MB.
