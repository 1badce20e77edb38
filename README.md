# prefcopy

Copies a few deliberate preference changes to another machine, without the window positions and
recent file lists that change by themselves. It reads XML and binary property lists with Python's
plistlib, and looks inside those that are embedded in others as bytes, however many times over.

Build it with `stet build -o tmp/prefcopy`, which needs Python 3.11 and a C compiler. Keep the folder
prefcopy.foreign beside the program.

## Use
A snapshot is a copy of one property list, or of a folder such as ~/Library/Preferences. Take two or
more while you change nothing on purpose, one before your edits and one after. example/ has a set.
Idle snapshots are compared only with each other. To count BEFORE as one, pass it as `--idle` too.

    $ tmp/prefcopy extract example/before example/after --idle example/idle --idle example/before --out tmp/recipe
    set dock.plist:autohide to true
    set dock.plist:view:icon size to integer 64
    left out: set dock.plist:view:window x to integer 310

    $ tmp/prefcopy apply tmp/recipe example/target --out tmp/copy
    dock.plist: changed

- Without `--out`, `extract` only lists the changes. `--out` is never allowed to exist already.
- `--include 'dock.plist:view:window x'` copies the changes at or inside that path even though they
  changed while idle. Write a path as it's listed: `\:` and `\\` stand for a colon and a backslash
  in a key, `\u{a}` for a control character by its number in hex, and `:` alone is the whole
  snapshot.
- For a folder, the copy has just the files that the recipe names. Installing them is up to you.
- The recipe is a property list that you can edit. Each change in it has `set`, `remove`, or more
  changes `inside`, or an array's `items`. Each of those has its `name`, and `add` if it's new.
  `stored as` says how to create a dictionary or an array that the target lacks: `xml`, `binary`, or
  an array of those if it's encoded several times, with the outermost first.
- A keyed archive is one value, which is copied whole or left out whole. So is an array, unless
  `--items` names it.
- An embedded list that's copied is written afresh, so its bytes may differ from AFTER's, and a
  checksum that's stored beside it may no longer fit. A keyed archive keeps its bytes.
- The exit code is 0 for success, 1 for a failure and 2 for a wrong command line. It's 101 if the
  list can't be printed, though the recipe or the copy has been saved by then.

### Copying an array item by item
`--items PATH[=KEY]` treats the array at PATH as named items, and can be repeated. An item's name is
the string at the path KEY inside it, or without KEY, the item itself. The first `=` divides the
two, and `\u{3d}` spells one in a key.

    $ tmp/prefcopy extract before after --idle idle --idle before --out recipe \
        --items 'dock.plist:persistent-apps=tile-data:bundle-identifier' --items g.plist:languages
    remove dock.plist:persistent-apps:com.apple.mail
    set dock.plist:persistent-apps:com.apple.Notes:badge to true
    add dock.plist:persistent-apps:com.apple.Music at the end
    set dock.plist:persistent-apps:com.apple.Music:tile-data:bundle-identifier to "com.apple.Music"
    add g.plist:languages:de at the front
    left out: set dock.plist:persistent-apps:com.apple.Notes:tile-data:date to integer 3

    $ tmp/prefcopy apply recipe target --out copy
    dock.plist: changed
    g.plist: changed
    skipped: dock.plist:persistent-apps:com.apple.Notes

- Items are matched by name, and an item's path is PATH:NAME, for `--include` too.
- The target keeps its other items. Only `add` creates one, so other changes to an item that the
  target lacks are skipped.
- A new order and items with no name, such as Dock spacers, aren't copied, and get a warning.

### Leaving changes out by path
Some noise first appears while you make your edits, so no idle snapshot can teach it.
`--exclude PATTERN` leaves out each change at or inside a path that matches, and can be repeated.

    $ tmp/prefcopy extract example/before example/after --idle example/idle --idle example/before \
        --exclude '*:view:icon *' --exclude '*:NSWindow Frame *'
    prefcopy: warning: --exclude *:NSWindow Frame * matches no change
    set dock.plist:autohide to true
    left out: set dock.plist:view:icon size to integer 64
    left out: set dock.plist:view:window x to integer 310

- Write PATTERN like a path for `--include`. In it, `*` stands for any run of characters, even none,
  within one key, item name or file name, and `\u{2a}` spells a real star. Other options have no
  wildcard.
- `--exclude` wins over `--include`. A pattern that matches no change only gets a warning.
- A new dictionary or item arrives without its excluded values, as a Dock tile does without its GUID
  after `--exclude 'dock.plist:persistent-apps:*:GUID'`. An item can't arrive without its name, so
  if that's excluded, the item isn't added, and gets a warning.
- A pattern only picks among the listed changes. It doesn't reach inside a value that's set or
  removed whole.

NOTES.md has the finer rules.

## What's proved
The proofs are about values, from after the files are read until before they're written. Reading and
writing the files, the recipe's included, is only tested or checked at run time. What's said of a
copy holds when `apply` succeeds.

A *change* is one line of the list. A dictionary that's new, or is in both snapshots, is compared key
by key, and an array that `--items` names, item by item. The order of keys doesn't count, and nor
does how a dictionary is stored, or how many times it's encoded. A change is *requested* if it's at
or inside an `--include` path, and *excluded* if it's at or inside a path that an `--exclude` pattern
matches.

### What reaches the copy
To *leave a value alone* means that the copy has the target's own value there, or still has none.
- **A value that changed while idle is left alone,** unless an `--include` path is at, around or
  inside it. That holds even if you removed a dictionary around it.
- **The recipe has no excluded change,** even a requested one. An excluded value is left alone,
  unless the recipe sets or removes a whole value around it.
- **A value that you didn't edit is left alone,** unless you added, removed or replaced something
  around it. Apart from new items, the recipe has no change to a value that's the same in BEFORE and
  AFTER.
- **Each value that you added, removed or replaced is in the copy as AFTER has it,** unless it's
  excluded or is unrequested churn. It's churn if, while idle, it or something in it changed, or
  something around it appeared, disappeared or was replaced. This doesn't cover a value in an item
  that the target lacks and the recipe doesn't add, or a new item that's just a string.
- **A new item's `add` is left out only for a reason:** the item or its name is excluded, or it isn't
  requested and it or something around it appeared, disappeared or was replaced while idle. Then it's
  always left out. That each new item gets an `add` in the first place is only tested.

### What `extract` tells you
- The list has a line for each change in the recipe, a `left out:` line for each other change that
  was found, and no others but `no changes to copy`.
- With `--out`, a run that succeeds has saved the recipe that it lists.
- An `--include` is refused, and an `--exclude` counts as unmatched, exactly when it covers none of
  the changes that were found, whether kept or left out.

### What `apply` does with any recipe
- It makes all of the recipe's changes, except those in an item that the target lacks and the recipe
  doesn't add.
- Applying a recipe twice equals applying it once.
- A value that the recipe doesn't touch keeps its contents and its type, inside an item too.
- In an array that's changed item by item, the items that the recipe doesn't name keep their
  contents, types and order, as do unnamed ones. One that it names is there exactly once if it's
  added, or was there and isn't removed, and otherwise isn't there. This doesn't cover an array
  inside an item, which only an edited recipe can change item by item.
- A recipe is refused as not fitting the target exactly when it changes keys in something that isn't
  a dictionary, changes items in something that isn't an array, uses a name that's in the array
  twice, or would leave an item without its name. Reading or writing a file can fail as well.

### Your files
Files are written only by the library's calls for a new file or a new folder, and never with their
option to replace one.

src/guarantees.stet has the claims that join extracting to applying.

## What's checked at run time
- Each property list that plistlib writes is read back, and is used only if every value and type is
  the same. A whole recipe or copy also has to be within the limits on size and depth.
- The program can write only at `--out`, and the Python has no access to your files or the network.

## What's only tested
- Reading property lists and opening the embedded ones, and looking up a key among a dictionary's
  entries, which the claims share with the code. That no layer of encoding hides them is proved.
- That a file is refused if it's cut short, has another joined to it, would be read only in part, or
  is past the limits in NOTES.md, and how a refusal is worded.
- That the copy's values are all handed to plistlib, with embedded lists turned back into bytes. The
  check at run time starts after that.
- That a changed dictionary stays stored the target's way, inline or in the same layers, that a new
  one gets AFTER's layers, and that a new empty one is copied.
- Twice equals once for the bytes of a file. An untouched file or embedded list keeps its exact
  bytes, and a changed one its format unless XML can't hold it. The drawn files have lists embedded
  in arrays and in each other, and values that turn XML into binary.
- For `--items`: putting the dictionaries of items in the snapshots, the refusals and warnings of
  `extract`, that the recipe finds items by the KEY that you gave, that each new item and no other
  becomes an `add`, where added and changed items stand in the array, how it's stored, and the
  `skipped:` lines. test/items.py has a model of the rules.
- For `--exclude`: reading a pattern, matching one key against its stars, which the claims share
  with the code, printing the warnings, and that nothing is created for changes that are all
  excluded. Both slow models have patterns too.
- That the recipe's file reads back with the same changes, that older recipes still apply, and that
  no change is listed twice.
- How a line is worded. It gives only the size of an array, a dictionary or data, so read the recipe
  to see what's in one.
- Typed paths, which files of a folder are read and copied, and that the snapshots, requests,
  patterns, recipe and target on the command line are the ones that are used.
- That a large picture that's stored as data takes about as long as other data of its size, and that
  a large idle value takes no longer for having many changes in its place.
- That those library calls overwrite nothing, and that a recipe or a copy is whole or missing after
  a crash or a disk fault.
