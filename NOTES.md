# Notes

## Open questions about the spec
None.

## Rules that must always hold
1. A value that changed during the idle snapshots is left out, unless I asked for it. That holds
   inside an array's items too.
2. The recipe has the other edits that I made between BEFORE and AFTER and don't exclude, and
   nothing that I didn't make.
3. Applying a recipe twice equals applying it once, so I never get an item twice.
4. A value that the recipe doesn't touch keeps its contents and its type. True never becomes 1.
5. None of my files is overwritten, and a run that fails leaves no half-made copy.
6. The target's items that the recipe doesn't name, unnamed ones too, keep their contents, their
   types and their order.
7. The recipe has no change at or inside a path that I exclude, even if I also asked for it.
8. A file that's cut short, or has another joined to it, is never taken for a whole one.
9. However a dictionary is stored, the values in it that I didn't edit stay as the target has them.
10. Recipes that I've already saved still apply.

## Other rules
- Idle snapshots are compared only with each other. To count BEFORE as one, pass it as `--idle` too.
- A request only lifts the idle filter. One that matches no change is refused, but not one whose
  changes are all excluded.
- One idle snapshot is refused, and none gets a warning. So does a changed file that BEFORE has and
  no idle snapshot does.
- A value or a file that appears, disappears or changes type while idle has changed, and so has
  every path inside it. Requesting one of those paths creates the dictionaries that lead to it.
- Any other brand-new key isn't churn, even if keys beside it came and went while idle.
- The order of keys is never a change, and nor is how a dictionary is stored: inline, or encoded
  any number of times, as XML or binary. That holds inside arrays too. Nor is the format of any other
  embedded list or file a change, but the number of times that it's encoded is.
- A new dictionary is added key by key. One that's removed, or replaced by another type, goes whole,
  with any keys that only the target has, or is left out whole if anything in it changed while idle.
- A dictionary or a file that the target lacks is created the way that AFTER stores it, unless the
  recipe only removes from it. One that the target has stays stored the target's way, with each layer
  in its own format, even if it's set whole. What's inside a value that's set whole is stored as in
  AFTER.
- A file or an embedded list with the key `$archiver` is a keyed archive, which is compared by its
  bytes. A recipe that would add that key to another list is refused.
- An older recipe may `set` a dictionary that's encoded twice as a whole, and then replaces all of
  the target's keys there. Extracting it again gives just the edits.
- A recipe never deletes a file. One that's missing from AFTER gets a warning.
- Snapshots are all files or all folders, and the target has to be the same kind.
- In a folder, the files named *.plist count, at any depth, and are matched by their exact names. So
  a ByHost file, whose name has the machine's id, has to be renamed in the recipe.
- A link in a snapshot's folder is skipped with a warning. A file that's a link in BEFORE or AFTER,
  or is behind one, has no changes, and in an idle snapshot it counts as missing. In a target, it's
  refused if the recipe names it.
- A damaged file stops the run, except in a folder where BEFORE and AFTER have the same bytes for
  it and no `--items` names it, or where the recipe doesn't name it. Data that can't be read as a
  property list is just data.
- A file or a recipe counts as damaged if plistlib would pass over part of it: a key that's in one
  dictionary twice, stray text, an unknown entity such as `&nbsp;`, or data that isn't base64.
- An XML date, integer or real that can't be read is refused with its line and its text.
- A binary list is damaged unless its table of offsets ends at its trailer, or at zeros that lead up
  to it. As a value, a damaged list is compared by all its bytes.
- A changed file is written afresh, so it loses its XML comments and layout, and 32-bit reals are
  stored in 64 bits. XML is read as plistlib reads it, so a literal CR or CR LF becomes LF, and a
  file with a literal escape character is refused.
- A file, embedded list or recipe that should be XML is written in binary if plistlib's XML can't
  hold one of its values, such as a UID, a carriage return, a fraction of a second or the year 0.
- A property list is refused if it nests over 256 levels, which is all that can cross from Python, or
  if its shared references expand to a million more values than it has bytes. Every 100 bytes of
  strings, keys or data count as one more value. A recipe uses two levels for each key of a path.
- An embedded list that's past those limits by itself is just data. The others count toward their
  file's values, and with them it may nest 1,024 levels. A recipe or a copy has the same limits.
- Recipes and copies can be read only by their owner.

## Rules for the arrays that `--items` names
- The first `=` divides PATH from KEY, and `\u{3d}` spells one in a key. The same PATH twice,
  however it's spelled, is a wrong command line. A bad escape is a failure, as it is for
  `--include`.
- A PATH is refused if AFTER has no array there, if BEFORE has something else, or if it leads
  through an array, or through anything but a dictionary in BEFORE. So is a name that's in the array
  twice in any snapshot. That holds in a file that hasn't changed, too.
- An array that BEFORE lacks counts as empty there. So if it has no named items in AFTER, it isn't
  created, and nor is a new dictionary that holds nothing else. How the array is stored is never a
  change, and nor is the number of times that it's encoded.
- An item that's in both snapshots is compared key by key, and one that's gone is removed.
- A new item goes at the front if AFTER has named items that BEFORE had, and it precedes them all.
  Otherwise it goes at the end. Its keys are listed after it, its name included.
- BEFORE's items are listed in BEFORE's order, then new ones in AFTER's.
- Churn is judged by name, and moving isn't churn. An item that came or went while idle is left out,
  and so is the removal of one in which anything churned. A new item goes without its churned
  values. If the array itself came, went or changed type while idle, all its items are left out.
- Only a request at or around a new item that came or went while idle adds it. A requested value
  inside it goes to a target that has the item already, and is skipped for others.
- A new order among the items that both snapshots have isn't copied, and gets a warning. Unnamed
  items are never copied, and get a warning if BEFORE's and AFTER's differ, taken in order.
- New items reach the target in the recipe's order. One that the target already has stays in its
  place, and gets the recipe's values key by key.
- Only `add` creates an item. Other changes inside a missing one are skipped, and it's listed once
  as `skipped:` after the files' lines, even if its whole file is missing. Removing it is silent.
- A file with skipped changes that stays the same is reported as `unchanged`.
- A missing array is created only to add an item, stored as in AFTER. An existing one stays stored
  the target's way, even if it's left empty.
- A target is refused if it has something else at PATH, or has a name twice that the recipe uses.
- An edited recipe is refused if it would change or remove an item's name, or add an item without
  its name, whether or not the target has that item.

## Rules for `--exclude`
- A pattern's only wildcard is a bare `*`, so `\*` is a real star too, and case counts. `:` alone
  excludes every change. A bad escape is a failure, as it is for `--include`.
- A file's name is all that's listed before the first colon, so `*` matches the slash in
  `ByHost/a.plist`, and `*:NSWindow Frame *` covers the files in subfolders too.
- An excluded change is listed once as `left out:`, among the churn, even if it's churn as well.
- A new dictionary or item arrives without its excluded values. A file, a dictionary or an array
  whose changes are all excluded isn't created.
- If a new item's name is excluded, its `add` is left out too, with a warning, since a second `apply`
  would add it again. Its other values go to a target that has the item already, and are skipped for
  others.
- A pattern only picks among the listed changes, so it doesn't reach inside a value that's set or
  removed whole. An excluded file or array is still read, and gets its usual warnings and refusals.
- A pattern that matches no change, kept or left out, gets a warning that shows it as it was typed.
