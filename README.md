# prefcopy

prefcopy copies the settings that you changed on purpose from one machine to another. It leaves
behind the ones that change by themselves, such as window positions and lists of recent files.

It works on property lists, the .plist files in which macOS keeps its preferences. It reads both XML
and binary ones, and looks inside those that are embedded in others as bytes.

## Building it
You need Stet, Python 3.11 and a C compiler. Run `stet build -o tmp/prefcopy` in this folder. If you
move the program, keep the folder prefcopy.foreign beside it.

The examples below all run from this folder, on the files in example/.

## Copying your changes
### 1. Take snapshots
A *snapshot* is a copy of one property list, or of a folder of them such as ~/Library/Preferences.
- Take two or more while you change nothing on purpose. These are the *idle* snapshots. A value that
  differs between them changes by itself, and is called *churn*.
- Take one just before you change your settings, and one just after. These are BEFORE and AFTER.

Idle snapshots are compared only with each other. To count BEFORE as one, pass it as `--idle` too.

### 2. Extract the changes
`extract` compares BEFORE with AFTER, leaves out the churn, and saves the other changes in a small
file, the *recipe*.

    $ tmp/prefcopy extract example/before example/after --idle example/idle --idle example/before --out tmp/recipe
    set dock.plist:autohide to true
    set dock.plist:view:icon size to integer 64
    left out: set dock.plist:view:window x to integer 310

Each line is one change. It names its value by a *path*, which is the file and the keys that lead to
the value, with colons between them. Here the window's position is left out, since it also moved
while idle. Without `--out`, `extract` only prints this list.

### 3. Apply the recipe
The *target* is the other machine's file or folder. `apply` leaves it as it is, and writes a copy
that has the recipe's changes.

    $ tmp/prefcopy apply tmp/recipe example/target --out tmp/copy
    dock.plist: changed

The copy of a folder has just the files that the recipe names. Installing them is up to you.

Neither command overwrites anything, so remove tmp/recipe and tmp/copy before you run these again.

## What you can rely on
These rules are proved for the values in your files, whatever they are:
- Churn doesn't reach the copy unless you ask for it.
- Each value that you added, removed or replaced is in the copy as AFTER has it, unless it's churn
  or you exclude it. For an array that's copied item by item, that's proved only in part.
- A value that the recipe doesn't touch keeps its contents and its type, so true never becomes 1.
- Applying a recipe twice equals applying it once.

Reading and writing the files themselves is only tested, or checked as the program runs. So is
making sense of the command line. The last three sections of this page give the exact terms.

## Choosing what's copied
Each of these options of `extract` can be repeated.

### Keeping a value that changed while idle
`--include PATH` *requests* the changes at or inside that path, so they're copied even if they're
churn. A request that matches no change is refused.

    $ tmp/prefcopy extract example/before example/after --idle example/idle --idle example/before \
        --include 'dock.plist:view:window x'
    set dock.plist:autohide to true
    set dock.plist:view:icon size to integer 64
    set dock.plist:view:window x to integer 310

### Leaving changes out
Some noise first appears while you make your edits, so no idle snapshot can show it.
`--exclude PATTERN` leaves out each change at or inside a path that matches, even a requested one. A
pattern is a path in which `*` stands for any run of characters, even none, within one key, item
name or file name. A pattern that matches no change only gets a warning.

    $ tmp/prefcopy extract example/before example/after --idle example/idle --idle example/before \
        --exclude '*:view:icon *' --exclude '*:NSWindow Frame *'
    prefcopy: warning: --exclude *:NSWindow Frame * matches no change
    set dock.plist:autohide to true
    left out: set dock.plist:view:icon size to integer 64
    left out: set dock.plist:view:window x to integer 310

### Copying an array item by item
An array is normally one value, so a change to it replaces the target's whole array.
`--items PATH=KEY` compares the array at PATH item by item instead. Items are matched by their
names, and an item's name is the string at the path KEY inside it. For an array of strings, leave
out `=KEY`, and each string is its own name.

    $ tmp/prefcopy extract example/items/before example/items/after \
        --idle example/items/idle --idle example/items/before \
        --items dock.plist:apps=id --items dock.plist:languages --out tmp/items-recipe
    remove dock.plist:apps:Mail
    set dock.plist:apps:Notes:badge to true
    add dock.plist:apps:Music at the end
    set dock.plist:apps:Music:id to "Music"
    add dock.plist:languages:de at the front
    left out: set dock.plist:apps:Notes:last used to integer 3

    $ tmp/prefcopy apply tmp/items-recipe example/items/target --out tmp/items-copy
    dock.plist: changed
    skipped: dock.plist:apps:Notes

The target keeps its other items. Only `add` creates an item, so the change to Notes, which this
target lacks, is skipped. A new order isn't copied, and nor are items with no name, such as the
Dock's spacers. Both get a warning.

## Finer points
NOTES.md has the rules that this page doesn't give.

### Writing a path
Write a path as it's listed. An item's path is its array's path, a colon and its name, and `:` alone
is the whole snapshot. In a key, `\:` stands for a colon, `\\` for a backslash, and `\u{a}` for a
character by its number in hex.

Only `--exclude` has a wildcard, and there `\u{2a}` spells a real star. In `--items`, the first `=`
divides PATH from KEY, and `\u{3d}` spells one in a key.

### What a pattern reaches
A pattern only picks among the listed changes, so it doesn't reach inside a value that's set or
removed whole. A new dictionary or item is listed key by key, and arrives without its excluded
values, as a Dock tile does without its GUID if you exclude `dock.plist:persistent-apps:*:GUID`. An
item can't arrive without its name, so if that's excluded, the item isn't added, and gets a warning.

### Embedded lists and keyed archives
An embedded list is opened however many times over it's encoded. One that's copied is written
afresh, so its bytes may differ from AFTER's, and a checksum that's stored beside it may no longer
fit.

A *keyed archive* is a property list in which an app has saved its objects. It counts as one value,
so it's copied whole, with the same bytes, or left out whole.

### Editing a recipe
The recipe is a property list that you can edit. Each change in it has `set`, `remove`, more changes
`inside`, or an array's `items`. Each of those items has its `name`, and `add` if it's new.
`stored as` says how to create a dictionary or an array that the target lacks. It's `xml` or
`binary`, or for one that's encoded several times, an array of those with the outermost first.

### Exit codes
The exit code is 0 for success, 1 for a failure and 2 for a wrong command line. It's 101 if the list
can't be printed, though the recipe or the copy has been saved by then.

## What's proved
The proofs are about values, from after the files are read until before they're written. What's said
of a copy holds when `apply` succeeds.

A dictionary that's new, or is in both snapshots, is compared key by key, and an array that
`--items` names, item by item. The order of keys doesn't count, and nor does how a dictionary is
stored, or how many times it's encoded. A change is *requested* if it's at or inside an `--include`
path, and *excluded* if it's at or inside a path that an `--exclude` pattern matches.

### What reaches the copy
To *leave a value alone* means that the copy has the target's own value there, or still has none.
- **A value that changed while idle is left alone,** unless an `--include` path is at, around or
  inside it. That holds even if you removed a dictionary around it.
- **The recipe has no excluded change,** even a requested one. An excluded value is left alone,
  unless the recipe sets or removes a whole value around it.
- **A value that you didn't edit is left alone,** unless you added, removed or replaced something
  around it. Apart from new items, the recipe has no change to a value that's the same in BEFORE and
  AFTER.
- **Each value that you added, removed or replaced is in the copy as AFTER has it,** unless it's
  excluded or is unrequested churn. It's churn if, while idle, it or something in it changed, or
  something around it appeared, disappeared or was replaced. This doesn't cover a value in an item
  that the target lacks and the recipe doesn't add, or a new item that's just a string.
- **A new item's `add` is left out only for a reason:** the item or its name is excluded, or it
  isn't requested and it or something around it appeared, disappeared or was replaced while idle.
  Then it's always left out. That each new item gets an `add` in the first place is only tested.

### What `extract` tells you
- The list has a line for each change in the recipe, a `left out:` line for each other change that
  was found, and no others but `no changes to copy`.
- With `--out`, a run that succeeds has saved the recipe that it lists.
- An `--include` is refused, and an `--exclude` counts as unmatched, exactly when it covers none of
  the changes that were found, whether kept or left out.

### What `apply` does with any recipe
- It makes all of the recipe's changes, except those in an item that the target lacks and the recipe
  doesn't add.
- Applying a recipe twice equals applying it once.
- A value that the recipe doesn't touch keeps its contents and its type, inside an item too.
- In an array that's changed item by item, the items that the recipe doesn't name keep their
  contents, types and order, as do unnamed ones. One that it names is there exactly once if it's
  added, or was there and isn't removed, and otherwise isn't there. This doesn't cover an array
  inside an item, which only an edited recipe can change item by item.
- A recipe is refused as not fitting the target exactly when it changes keys in something that isn't
  a dictionary, changes items in something that isn't an array, uses a name that's in the array
  twice, or would leave an item without its name. Reading or writing a file can fail as well.

### Your files
Files are written only by the library's calls for a new file or a new folder, and never with their
option to replace one.

src/guarantees.stet has the claims that join extracting to applying.

## What's checked at run time
- Python's plistlib reads and writes the files. Each list that it writes is read back, and is used
  only if every value and type is the same. A whole recipe or copy also has to be within the limits
  on size and depth.
- The program can write only at `--out`, and the Python has no access to your files or the network.

## What's only tested
### Reading and writing files
- Property lists are read correctly, and the embedded ones are opened. A key is looked up correctly
  among a dictionary's entries, by a function that the claims share with the code. That no layer of
  encoding hides those entries is proved.
- A file is refused, in the right words, if it's cut short, has another joined to it, would be read
  only in part, or is past the limits in NOTES.md.
- The copy's values are all handed to plistlib, with embedded lists turned back into bytes. The
  check at run time starts after that.
- A changed dictionary stays stored the target's way, inline or in the same layers. A new one gets
  AFTER's layers, and is copied even if it's empty.
- Applying twice gives the same bytes as applying once. An untouched file or embedded list keeps its
  exact bytes, and a changed one keeps its format unless XML can't hold it.
- The recipe's file reads back with the same changes, and older recipes still apply.
- The library's calls for a new file or folder overwrite nothing, and a recipe or a copy is whole or
  missing after a crash or a disk fault.

### The command line and what's printed
- Typed paths are understood, and the right files of a folder are read and copied. The snapshots,
  requests, patterns, recipe and target on the command line are the ones that are used.
- Each line of the list is worded correctly, and no change is listed twice. A line gives only the
  size of an array, a dictionary or data, so read the recipe to see what's in one.
- For `--items`, each array is turned into a dictionary of its items, and the recipe finds them by
  the KEY that you gave. Each new item and no other becomes an `add`, items stand in the right
  places, and the array is stored the right way. The refusals, warnings and `skipped:` lines are
  only tested too.
- For `--exclude`, a pattern is read correctly, and one key is matched against its stars, by a
  function that the claims share with the code. The warnings are printed, and nothing is created for
  changes that are all excluded.
- The examples on this page run as shown.

### Speed
- A large picture that's stored as data takes about as long as other data of its size.
- A large idle value takes no longer for having many changes in its place.

Some of these tests compare the program with slow models of its rules, on drawn files that have
lists embedded in arrays and in each other, and values that XML can't hold. The models are
src/model.tests and test/item_model.py.
