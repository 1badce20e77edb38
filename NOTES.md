# Notes

## Open questions about the spec
- **Should an edit inside an array be copied by itself?** Item 3 here needn't be item 3 on another
  machine, so an array is one value: it's copied whole, or left out whole if any of it changed while
  idle. "Embedded lists" is read as embedded property lists.
- **Does requesting a value copy it even if BEFORE and AFTER agree on it?** No. A request only lifts
  the idle filter, and one that matches no change is refused, since it's probably mistyped.

## Rules that must always hold
1. A value that changed during the idle snapshots is left out, unless I asked for it.
2. The recipe has the other edits that I made between BEFORE and AFTER, and nothing that I didn't.
3. Applying a recipe twice equals applying it once.
4. A value that the recipe doesn't touch keeps its contents and its type. True never becomes 1.
5. None of my files is overwritten, and a run that fails leaves no half-made copy.
