# prefcopy

Copies a few deliberate preference changes to another machine, without the window positions and
recent file lists that change by themselves. It reads XML and binary property lists with Python's
plistlib, and looks inside those that are embedded in others as bytes.

Build it with `stet build -o tmp/prefcopy`, which needs Python 3.11 and a C compiler. Keep the folder
prefcopy.foreign beside the program.

## Use
A snapshot is a copy of one property list, or of a folder such as ~/Library/Preferences. Take two or
more while you change nothing on purpose, one before your edits and one after. example/ has a set.

    $ tmp/prefcopy extract example/before example/after --idle example/idle --idle example/before --out tmp/recipe
    set dock.plist:autohide to true
    set dock.plist:view:icon size to integer 64
    left out: set dock.plist:view:window x to integer 310

    $ tmp/prefcopy apply tmp/recipe example/target --out tmp/copy
    dock.plist: changed

- Without `--out`, `extract` only lists the changes. `--out` is never allowed to exist already.
- `--include 'dock.plist:view:window x'` copies the changes at or inside that path even though they
  changed while idle. Write a path as it's listed: `\:` and `\\` stand for a colon and a backslash
  in a key, `\u{a}` for a control character by its number in hex, and `:` alone is the whole
  snapshot.
- For a folder, the copy has just the files that the recipe names. Installing them is up to you.
- The recipe is a property list that you can edit. Each change in it has `set`, `remove`, or more
  changes `inside`.
- An array or a keyed archive is one value, which is copied whole or left out whole.
- The exit code is 0 for success, 1 for a failure and 2 for a wrong command line.

NOTES.md has the finer rules.

## What's proved
These are about the values once they've been read, and not about the bytes of the files.
- The changes that are found cover every difference between BEFORE and AFTER, lead to AFTER's values,
  and have no step at a value that's the same in both.
- A step is left out exactly when the value at its path changed between idle snapshots and wasn't
  requested.
- Applying a recipe makes all of its changes, and is refused exactly when it has changes inside
  something that isn't a dictionary.
- Applying a recipe twice equals applying it once.
- A value that the recipe doesn't touch keeps its contents and its type.

## What's checked at run time
- Each property list that plistlib writes is read back, and is used only if every value and type is
  the same.
- The program can write only at `--out`, and the Python has no access to your files or the network.

## What's only tested
- Reading property lists, looking up a key in a dictionary or an embedded list, and comparing two
  values. So it's only tested that churn inside a dictionary also holds back its removal.
- That an unchanged file or embedded list keeps its exact bytes, and a changed one its format.
- The recipe's file, typed paths, the printed list, and which files of a folder are read.
- That no file is overwritten, and that a copy is whole or missing after a crash or a disk fault.
