# Notes

## Open questions about the spec
- **Should an edit inside an array be copied by itself?** Item 3 here needn't be item 3 on another
  machine, so an array is one value: it's copied whole, or left out whole if any of it changed while
  idle. "Embedded lists" is read as embedded property lists.
- **Does requesting a value copy it even if BEFORE and AFTER agree on it?** No. A request only lifts
  the idle filter, and one that matches no change is refused, since it's probably mistyped.
- **Is a brand-new key churn, if other keys of its dictionary came and went while idle?** No, since
  most preferences have no key until they're first set. So a list of recent files that's keyed by
  file name can get into a recipe. `extract` lists it, and it can be deleted from the recipe.
- **Is a brand-new key churn, if its dictionary or file itself came, went or changed type while
  idle?** Yes, since copying the key would create a value that changed while idle. So if an app
  first writes its file between two idle snapshots, all its edits are listed as left out, and
  `--include` with the file's name brings them back.
- **Should XML be read as plistlib reads it, or as Apple's own parser does?** As plistlib does, since
  the spec names it. So a literal carriage return in an untouched string becomes a line feed in a
  changed copy, and a file with a literal escape character is refused. macOS is thought to write and
  keep both, which hasn't been tried on a Mac. Binary files have neither problem.
- **Is a keyed archive that's only encoded another way a change?** Yes, so it replaces the target's
  though nobody edited it, or is left out if that happened while idle. The alternative is to compare
  the objects that it stands for, which plistlib doesn't rebuild.
- **Should removing a dictionary also remove the keys that only the target has in it?** It does. The
  alternative is to remove just BEFORE's keys, and leave the dictionary if any others remain.
- **Is a 32-bit real a type of its own?** No. An untouched one keeps its exact number, but is stored
  in 64 bits in a changed file. XML has only one kind of real.
- **Should the list show what's in an array, a dictionary or data that's set whole?** It gives just
  the size, so a path to a private file can get into a recipe without being listed.

## Rules that must always hold
1. A value that changed during the idle snapshots is left out, unless I asked for it.
2. The recipe has the other edits that I made between BEFORE and AFTER, and nothing that I didn't.
3. Applying a recipe twice equals applying it once.
4. A value that the recipe doesn't touch keeps its contents and its type. True never becomes 1.
5. None of my files is overwritten, and a run that fails leaves no half-made copy.

## Other rules
- Idle snapshots are compared only with each other. To count BEFORE as one, pass it as `--idle` too.
- One idle snapshot is refused, and none gets a warning. So does a changed file that BEFORE has and
  no idle snapshot does.
- A value or a file that appears, disappears or changes type while idle has changed, and so has
  every path inside it. Requesting one of those paths creates the dictionaries that lead to it.
- The order of keys is never a change, and nor is how a dictionary is stored: inline, XML or binary.
  That holds inside arrays too. Nor is the format of any other embedded list or file a change.
- A new dictionary is added key by key. One that's removed, or replaced by another type, goes whole,
  or is left out whole if anything in it changed while idle.
- A dictionary or a file that the target lacks is created the way that AFTER stores it, unless the
  recipe only removes from it. One that the target has stays stored the target's way, even if it's
  set whole. What's inside a value that's set whole is stored as in AFTER.
- A file or an embedded list with the key `$archiver` is a keyed archive, which is compared by its
  bytes. A recipe that would add that key to another list is refused.
- A recipe never deletes a file. One that's missing from AFTER gets a warning.
- Snapshots are all files or all folders, and the target has to be the same kind.
- In a folder, the files named *.plist count, at any depth, and are matched by their exact names. So
  a ByHost file, whose name has the machine's id, has to be renamed in the recipe.
- A link in a snapshot's folder is skipped with a warning. A file that's a link in BEFORE or AFTER,
  or is behind one, has no changes, and in an idle snapshot it counts as missing. In a target, it's
  refused if the recipe names it.
- A damaged file stops the run, except in a folder where BEFORE and AFTER have the same bytes for
  it, or where the recipe doesn't name it. Data that can't be read as a property list is just data.
- A file or a recipe counts as damaged if plistlib would pass over part of it: a key that's in one
  dictionary twice, stray text, an unknown entity such as `&nbsp;`, or data that isn't base64.
- A changed file is written afresh, so it loses its XML comments and layout, and 32-bit reals are
  stored in 64 bits. As XML requires, a literal CR or CR LF in it is read as LF.
- A file, embedded list or recipe that should be XML is written in binary if plistlib's XML can't
  hold one of its values, such as a UID, a carriage return, a fraction of a second or the year 0.
- A property list is refused if it nests over 256 levels, which is all that can cross from Python, or
  if its shared references expand to a million more values than it has bytes. Every 100 bytes of
  strings, keys or data count as one more value. A recipe uses two levels for each key of a path.
- An embedded list that's past those limits by itself is just data. The others count toward their
  file's values, and with them it may nest 1,024 levels. A recipe or a copy has the same limits.
- Recipes and copies can be read only by their owner.
