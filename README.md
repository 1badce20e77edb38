# prefcopy

Copies a few deliberate preference changes to another machine, without the window positions and
recent file lists that change by themselves. It reads XML and binary property lists with Python's
plistlib, and looks inside those that are embedded in others as bytes.

Build it with `stet build -o tmp/prefcopy`, which needs Python 3.11 and a C compiler. Keep the folder
prefcopy.foreign beside the program.

## Use
A snapshot is a copy of one property list, or of a folder such as ~/Library/Preferences. Take two or
more while you change nothing on purpose, one before your edits and one after. example/ has a set.

    $ tmp/prefcopy extract example/before example/after --idle example/idle --idle example/before --out tmp/recipe
    set dock.plist:autohide to true
    set dock.plist:view:icon size to integer 64
    left out: set dock.plist:view:window x to integer 310

    $ tmp/prefcopy apply tmp/recipe example/target --out tmp/copy
    dock.plist: changed

- Without `--out`, `extract` only lists the changes. `--out` is never allowed to exist already.
- `--include 'dock.plist:view:window x'` copies the changes at or inside that path even though they
  changed while idle. Write a path as it's listed: `\:` and `\\` stand for a colon and a backslash
  in a key, `\u{a}` for a control character by its number in hex, and `:` alone is the whole
  snapshot.
- For a folder, the copy has just the files that the recipe names. Installing them is up to you.
- The recipe is a property list that you can edit. Each change in it has `set`, `remove`, or more
  changes `inside`.
- An array or a keyed archive is one value, which is copied whole or left out whole.
- The exit code is 0 for success, 1 for a failure and 2 for a wrong command line. It's 101 if the
  list can't be printed, though the recipe or the copy has been saved by then.

NOTES.md has the finer rules.

## What's proved
These are about the values once they've been read, and not about the bytes of the files. Two values
count as the same if only their storage or the order of their keys differs. A dictionary that's new,
or is in both snapshots, is judged key by key.
- Where a value changed between idle snapshots, the copy has the target's own value, or still has
  none, unless a request is at, around or inside it. That holds even if a dictionary around it was
  removed, or a key was added inside it.
- Each value that was added, removed or replaced between BEFORE and AFTER is in the copy as AFTER
  has it. The exception is one that isn't requested, where it or something in it changed while idle,
  or something around it appeared, disappeared or was replaced then. Exactly those are left out.
- The copy has the target's own value at each path where nothing changed between BEFORE and AFTER,
  and nothing around it appeared, disappeared or was replaced. The recipe has no step at a value
  that's the same in both.
- The printed list has a line for each step of the recipe, a `left out:` line for each other change
  that was found, and no others but `no changes to copy`. The recipe that's handed on to be saved is
  the one that's listed, and with `--out`, a run that succeeds has saved it.
- A request is refused exactly when none of the changes that were found is at or inside its path.
- Applying a recipe makes all of its changes, and is refused exactly when it has changes inside
  something that isn't a dictionary. Writing the copy can still be refused after that.
- Applying a recipe twice equals applying it once.
- A value that the recipe doesn't touch keeps its contents and its type.
- Files are written only by the library's calls for a new file or a new folder, and never with
  their option to replace one.

src/guarantees.stet has the claims that join extracting to applying.

## What's checked at run time
- Each property list that plistlib writes is read back, and is used only if every value and type is
  the same. A whole recipe or copy also has to be within the limits on size and depth.
- The program can write only at `--out`, and the Python has no access to your files or the network.

## What's only tested
- Reading property lists and opening the embedded ones, and looking up a key in a dictionary or an
  embedded list, which the claims share with the code.
- That a file is refused if it would be read only in part, or is past the limits in NOTES.md.
- Twice equals once for the bytes of a file. An untouched file or embedded list keeps its exact
  bytes, and a changed one its format unless XML can't hold it. The drawn files have lists embedded
  in arrays and in each other, and values that turn XML into binary.
- That the recipe's file reads back with the same steps, and that no step is listed twice.
- How a line is worded. It gives only the size of an array, a dictionary or data, so read the recipe
  to see what's in one.
- Typed paths, which files of a folder are read and copied, and that the snapshots, requests, recipe
  and target on the command line are the ones that are used.
- That those library calls overwrite nothing, and that a recipe or a copy is whole or missing after
  a crash or a disk fault.
