# Notes

## Open questions about the spec
None.

## Rules that must always hold
1. A value that changed during the idle snapshots is left out, unless I asked for it. That holds
   inside an array's items too.
2. The recipe has the other edits that I made between BEFORE and AFTER and don't exclude, and
   nothing that I didn't make. So however a dictionary is stored, the values in it that I didn't
   edit stay as the target has them.
3. The recipe has no change at or inside a path that I exclude, even if I also asked for it.
4. Applying a recipe twice equals applying it once, so I never get an item twice.
5. A value that the recipe doesn't touch keeps its contents and its type. True never becomes 1. The
   target's items that the recipe doesn't name, unnamed ones too, also keep their order.
6. None of my files is overwritten, and a run that fails leaves no half-made copy.
7. A file that's cut short, or has another joined to it, is never taken for a whole one.
8. Recipes that I've already saved still apply.

## Other rules
These are the ones that neither SPEC.md nor README.md gives.

### Snapshots and folders
- Snapshots are all files or all folders, and the target has to be the same kind.
- In a folder, the files named *.plist count, at any depth, and are matched by their exact names. So
  a ByHost file, whose name has the machine's id, has to be renamed in the recipe.
- A recipe never deletes a file. One that's missing from AFTER gets a warning.
- A link in a snapshot's folder is skipped with a warning. A file that's a link in BEFORE or AFTER,
  or is behind one, has no changes, and in an idle snapshot it counts as missing. In a target, it's
  refused if the recipe names it.
- Recipes and copies can be read only by their owner.

### Changes and churn
- One idle snapshot is refused, and none gets a warning. So does a changed file that BEFORE has and
  no idle snapshot does.
- A value, a file, an item or its array that appears, disappears or changes type while idle is
  churn, and so is every path inside it. Requesting one of those paths creates the dictionaries that
  lead to it. Any other brand-new key isn't churn, even if keys beside it came and went while idle.
- A new dictionary is added key by key. A dictionary or an item that's removed, or a dictionary
  that's replaced by another type, goes whole, with any keys that only the target has. It's left out
  whole if anything in it is churn.
- A keyed archive is any file or embedded list with the key `$archiver`, and is compared by its
  bytes. A recipe that would add that key to another list is refused.
- An `inside` with no changes in it, as an edited recipe may have, adds the dictionary.

### How values are stored
- The order of keys and the format of a file or an embedded list are never a change. Nor is the
  number of times that a dictionary is encoded, even inside an array, or an array that `--items`
  names. For any other value, that number is a change.
- A file, a dictionary or a named array that the target has stays stored the target's way, with each
  layer in its own format, even if it's set whole or left empty. One that the target lacks is
  created as AFTER stores it, and so is what's inside a value that's set whole.
- A missing file or dictionary isn't created for changes that are all removals or are all left out.
  A missing named array is created only to add an item.
- An older recipe may `set` a dictionary that's encoded twice as a whole, and then replaces all of
  the target's keys there. Extracting it again gives just the edits.
- A changed file is written afresh, so it loses its XML comments and layout, and 32-bit reals are
  stored in 64 bits. XML is read as plistlib reads it, so a literal CR or CR LF becomes LF.
- A file, embedded list or recipe that should be XML is written in binary if plistlib's XML can't
  hold one of its values, such as a UID, a carriage return, a fraction of a second or the year 0.

### Damage and limits
- A damaged file stops the run, even if it's excluded. In a folder it's passed over if BEFORE and
  AFTER have the same bytes for it and no `--items` names it, or if the recipe doesn't name it.
- A file or a recipe counts as damaged if plistlib would pass over part of it: a key that's in one
  dictionary twice, stray text, an unknown entity such as `&nbsp;`, or data that isn't base64. So
  does XML with a literal escape character, and a binary list whose table of offsets doesn't end at
  its trailer, or at zeros that lead up to it.
- An XML date, integer or real that can't be read is refused with its line and its text.
- A property list is refused if it nests over 256 levels, which is all that can cross from Python,
  or if its shared references expand to a million more values than it has bytes. Every 100 bytes of
  strings, keys or data count as one more value.
- An embedded list that's damaged, or is past those limits by itself, is just data, and is compared
  by all its bytes. The others count toward their file's values, and with them it may nest 1,024
  levels.
- A recipe or a copy has the same limits. A recipe uses two levels for each key of a path.

### `--include` and `--exclude`
- A bad escape in `--include`, `--exclude` or `--items` is a failure, and not a wrong command line.
- A request whose changes are all excluded isn't refused.
- In a pattern, case counts, and `\*` is a real star too. A file's name is all that's listed before
  the first colon, so `*` matches the slash in `ByHost/a.plist`.
- Excluded changes are listed among the churn, and what's excluded gets its usual warnings and
  refusals. The warning for a pattern that matches no change shows it as it was typed.

### `--items`
- The same PATH twice, however it's spelled, is a wrong command line.
- A PATH is refused if AFTER has no array there, if BEFORE has something else, or if it leads
  through an array, or through anything but a dictionary in BEFORE. So is a name that's in the array
  twice in any snapshot. That holds in a file that hasn't changed, too.
- An array that BEFORE lacks counts as empty there. So if it has no named items in AFTER, it isn't
  created, and nor is a new dictionary that holds nothing else.
- BEFORE's items are listed in BEFORE's order, then new ones in AFTER's. A new item's keys are
  listed after it, its name included.
- A new item goes at the front if AFTER has named items that BEFORE had, and it precedes them all.
  Otherwise it goes at the end. New items reach the target in the recipe's order. One that the
  target already has stays in its place, and gets the recipe's values key by key.
- Churn is judged by name, and moving isn't churn. A new item goes without its churned values. One
  that came or went while idle is added only by a request at or around it.
- If a new item's `add` is left out, as churn or because its name is excluded, any of its values
  that are kept go to a target that has the item already, and are skipped for others.
- The warning of a new order is about the items that both snapshots have. The one for unnamed items
  comes if BEFORE's and AFTER's differ, taken in order.
- A skipped item is listed once, after the files' lines, even if its whole file is missing, and a
  file that then stays the same is reported as `unchanged`. Removing a missing item is silent.
