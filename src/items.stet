// Applies changes to the items of an array, which are found by name and never by position.
import ./changes { Change, Conflict, Place }
import ./value { Format, KeyPath, Value, child_of, format_of, items_of, name_of }

// Returns what the array `current` becomes. A missing one is none.
pub fn apply(
  format: Format?,
  key: [Text],
  edits: Map<Text, Change>,
  current: read Value?,
) -> Value? {
  var items = List<Value>()
  if current is not none {
    items = items_of(current) else fail Conflict { path: [], problem: :not_array }
  }

  had = positions(items, key, edits)
  var changed = Map<Text, Value>()
  for name, change in edits {
    if not keeps_name(change, key, name) { fail Conflict { path: [name], problem: :renamed } }

    item: read Value? = if had.get(name) is some(at) { items[at] } else { none }
    outcome = apply_to_item(change, key, name, item) catch e { fail e.under(name) }
    if outcome is some(value) { changed[name] = value }
  }

  arranged = new_items(:front, edits, had, changed)
    + updated(items, key, edits, changed)
    + new_items(:end, edits, had, changed)
  if current is some(existing) { return stored_as(format_of(existing), arranged) }
  if arranged.is_empty() { none } else { stored_as(format, arranged) }
}

// Finds the items that the changes name. Any other name may be there twice.
fn positions(items: [Value], key: [Text], edits: Map<Text, Change>) -> Map<Text, Int> {
  var found = Map<Text, Int>()
  for at, item in items {
    if name_of(item, key) is some(name) and edits.has(name) {
      if found.has(name) { fail Conflict { path: [name], problem: :repeated_name } }
      found[name] = at
    }
  }

  found
}

// An item that lost its name wouldn't be found by a second run, which would then add it again.
fn keeps_name(change: Change, key: [Text], name: Str) -> Bool {
  match change {
    :remove => true
    :add(_, _, inner) => if key.is_empty() {
      inner.is_empty()
    } else {
      leaves_name(change, key, name, false)
    }
    else => leaves_name(change, key, name, true)
  }
}

// Is `name` at `key` after the change? `was_there` says whether it's known to be there before.
fn leaves_name(change: Change, key: [Text], name: Str, was_there: Bool) -> Bool {
  match change {
    :set(value) => name_of(value, key) == name
    :inside(_, edits) | :add(_, _, edits) => {
      if key.is_empty() { return false }
      inner = edits.get(key[0]) else return was_there
      leaves_name(inner, key[1..], name, was_there)
    }
    :remove | :items(_, _, _) => false
  }
}

// Only `add` creates an item.
fn apply_to_item(change: Change, key: [Text], name: Str, item: read Value?) -> Value? {
  if change is not :add(_, _, _) and item is none { return none }
  if change is :add(_, _, _) and key.is_empty() { return :string(name) }
  changes.apply(change, item)
}

fn new_items(
  place: Place,
  edits: Map<Text, Change>,
  had: Map<Text, Int>,
  changed: Map<Text, Value>,
) -> List<Value> {
  var added = List<Value>()
  for name, item in changed {
    if not had.has(name) and edits.get(name) is some(:add(wanted, _, _)) and wanted == place {
      added.push(item)
    }
  }

  added
}

// Puts each changed item in its old place, and drops those that were removed.
fn updated(
  items: [Value],
  key: [Text],
  edits: Map<Text, Change>,
  changed: Map<Text, Value>,
) -> List<Value> {
  var kept = List<Value>()
  for item in items {
    if name_of(item, key) is some(name) and edits.has(name) {
      if changed.get(name) is some(replacement) { kept.push(replacement) }
    } else {
      kept.push(item)
    }
  }

  kept
}

fn stored_as(format: Format?, take items: List<Value>) -> Value {
  if format is some(chosen) { :embedded(chosen, :array(items)) } else { :array(items) }
}

// Returns the paths of the items that `change` has changes inside, but that `current` lacks.
pub fn skipped(change: Change, current: read Value?) -> List<KeyPath> {
  var paths = List<KeyPath>()
  match change {
    :inside(_, edits) | :add(_, _, edits) => for key, inner in edits {
      for path in skipped(inner, child_of(current, key)) { paths.push([key] + path) }
    }
    :items(_, key, edits) => {
      items: [Value] = items_of(current) else []
      had = positions(items, key, edits)
      for name, inner in edits {
        item: read Value? = if had.get(name) is some(at) { items[at] } else { none }
        if item is none and inner is not :add(_, _, _) | :remove {
          paths.push([name])
        } else {
          for path in skipped(inner, item) { paths.push([name] + path) }
        }
      }
    }
    :set(_) | :remove => {}
  }

  paths
}
