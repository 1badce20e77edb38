// Applies changes to the items of an array, which are found by name and never by position.
import ./changes {
  Change, Conflict, Place, has_conflict, is_applied, has_right_items, touches, value_by_names,
}
import ./value {
  KeyPath, Layers, Value, child_of, in_layers, item_named, items_in, items_of, layers_of, name_at,
  name_of, value_at, with_name,
}

// The items that the changes don't name, unnamed ones included.
pub spec fn others(items: [Value], key: [Text], changes: Map<Text, Change>) -> [Value] {
  items.filter(item => not (name_at(item, key) is some(name) and changes.has(name)))
}

// Is the change applied to its item as to any value? One that isn't is skipped, or adds a string.
pub spec fn reaches(change: Change, key: [Text], item: Value?) -> Bool {
  if change is :add(_, _, _) { not key.is_empty() } else { item is not none }
}

pub spec fn is_present_after(change: Change, item: Value?) -> Bool {
  change is :add(_, _, _) or (item is not none and change is not :remove)
}

// An item that lost its name wouldn't be found by a second run, which would then add it again.
pub spec fn keeps_name_spec(change: Change, key: [Text], name: Text) -> Bool {
  match change {
    :remove => true
    :add(_, _, changes) => if key.is_empty() {
      changes.is_empty()
    } else {
      leaves_name_spec(change, key, name, false)
    }
    else => leaves_name_spec(change, key, name, true)
  }
}

// Is `name` at `key` after the change? `was_there` says whether it's known to be there before.
spec fn leaves_name_spec(change: Change, key: [Text], name: Text, was_there: Bool) -> Bool {
  match change {
    :set(value) => name_at(value, key) == name
    :inside(_, changes) | :add(_, _, changes) => not key.is_empty()
      and if changes.get(key[0]) is some(inner) {
        leaves_name_spec(inner, key[1..], name, was_there)
      } else {
        was_there
      }
    :remove | :items(_, _, _) => false
  }
}

// Returns what the array `current` becomes. A missing one is none.
pub fn apply(
  layers: Layers,
  key: KeyPath,
  changes: Map<Text, Change>,
  current: read Value?,
) -> Value? {
  spec whole = Change.items(layers, key, changes)
  claim fails == has_conflict(whole, current)
  claim if succeeds {
    is_applied(whole, result) and has_right_items(whole, current, result)
  }

  claim if is_applied(whole, current) { succeeds and identical(result, current) }
  claim if succeeds {
    every path: [Text] {
      touches(whole, path)
        or identical(value_by_names(whole, result, path), value_by_names(whole, current, path))
    }
  }

  proof maps_go_by_entries()
  var items = List<Value>()
  if current is not none {
    items = items_of(current) else fail Conflict { path: [], problem: :not_array }
  }

  had = items_to_change(items, key, changes)
  var outcomes = Map<Text, Value>()
  for name, change in changes {
    invariant every done, item in outcomes {
      changes.has(done) and not _rest.has(done) and name_at(item, key) == done
    }

    invariant every done, change_there in changes {
      _rest.has(done) or is_outcome(change_there, key, done, had.get(done), outcomes.get(done))
    }

    outcome = apply_to_item(change, key, name, had.get(name)) catch e { fail e.under(name) }
    if outcome is some(item) { outcomes[name] = item }
  }

  arranged = arrange(items, key, changes, had, outcomes)
  prove if is_applied(whole, current) {
    every name: Text { identical(outcomes.get(name), had.get(name)) }
  }

  prove if is_applied(whole, current) { identical(arranged, items) }
  spec new_order = arranged
  array: Value? = match current {
    some(existing) => in_layers(layers_of(existing), :array(arranged))
    none => if arranged.is_empty() { none } else { in_layers(layers, :array(arranged)) }
  }

  prove identical(items_in(array), new_order) and identical(items_in(current), items)
  prove every name, _ in changes {
    identical(item_named(current, key, name), had.get(name))
      and identical(item_named(array, key, name), outcomes.get(name))
  }

  prove every name: Text {
    changes.has(name) or identical(item_named(array, key, name), item_named(current, key, name))
  }

  prove every path: [Text] {
    touches(whole, path)
      or identical(
        value_by_names(changes.get(path[0]), item_named(array, key, path[0]), path[1..]),
        value_by_names(changes.get(path[0]), item_named(current, key, path[0]), path[1..]),
      )
  }

  array
}

pub data RepeatedName { name: Text }

// Finds the items that have the wanted names. Any other name may be there twice.
pub fn index_by_name(
  items: [Value],
  key: [Text],
  is_wanted: pure fn(Str) -> Bool,
) -> Map<Text, Value> {
  claim fails == any name: Text { is_wanted(name) and with_name(items, key, name).size > 1 }
  claim if succeeds {
    every name: Text {
      identical(
        as_list(result.get(name)),
        if is_wanted(name) { with_name(items, key, name) } else { [] },
      )
    }
  }

  var found = Map<Text, Value>()
  for at, item in items {
    invariant every name: Text {
      identical(
        as_list(found.get(name)),
        if is_wanted(name) { with_name(items[..at], key, name) } else { [] },
      )
    }

    if name_of(item, key) is some(name) and is_wanted(name) {
      if found.has(name) { fail RepeatedName { name } }
      found[name] = item
    }
  }

  found
}

// Finds the items that the changes name.
fn items_to_change(items: [Value], key: [Text], changes: Map<Text, Change>) -> Map<Text, Value> {
  claim fails == any name, _ in changes { with_name(items, key, name).size > 1 }
  claim if succeeds { holds_exactly(items, key, changes, result) }

  index_by_name(items, key, name => changes.has(name)) catch repeated {
    fail Conflict { path: [repeated.name], problem: :repeated_name }
  }
}

// Of the items that the changes name, does the array have those in `named` once, and no others?
spec fn holds_exactly(
  items: [Value],
  key: [Text],
  changes: Map<Text, Change>,
  named: Map<Text, Value>,
) -> Bool {
  (every name, item in named { changes.has(name) and name_at(item, key) == name })
    and every name, _ in changes {
      identical(with_name(items, key, name), as_list(named.get(name)))
    }
}

spec fn is_by_name(named: Map<Text, Value>, key: [Text]) -> Bool {
  every name, item in named { name_at(item, key) == name }
}

spec fn as_list(item: Value?) -> [Value] {
  if item is some(found) { [found] } else { [] }
}

// What holds once a change has turned the item `before` into `after`.
spec fn is_outcome(change: Change, key: [Text], name: Text, before: Value?, after: Value?) -> Bool {
  keeps_name_spec(change, key, name)
    and not (reaches(change, key, before) and has_conflict(change, before))
    and (after is not none) == is_present_after(change, before)
    and (not reaches(change, key, after) or is_applied(change, after))
    and (if (before is not none or change is not :add(_, _, _))
        and (not reaches(change, key, before) or is_applied(change, before)) {
          identical(after, before)
        })
    and every path: [Text] {
      touches(change, path)
        or identical(value_by_names(change, after, path), value_by_names(change, before, path))
    }
}

// Only `add` creates an item.
fn apply_to_item(change: Change, key: [Text], name: Text, item: read Value?) -> Value? {
  spec is_named = item is none or name_at(item, key) == name
  claim fails
    == (not keeps_name_spec(change, key, name)
      or (reaches(change, key, item) and has_conflict(change, item)))
  claim if is_named and succeeds {
    is_outcome(change, key, name, item, result) and (result is none or name_at(result, key) == name)
  }

  claim if keeps_name_spec(change, key, name)
      and (not reaches(change, key, item) or is_applied(change, item)) {
    succeeds
  }

  if not keeps_name(change, key, name) { fail Conflict { path: [], problem: :renamed } }
  if change is not :add(_, _, _) and item is none { return none }
  if change is :add(_, _, _) and key.is_empty() { return :string(name) }

  outcome = changes.apply(change, item)
  proof name_survives(change, key, name, change is not :add(_, _, _), item, outcome)
  outcome
}

fn keeps_name(change: Change, key: [Text], name: Text) -> Bool {
  claim result == keeps_name_spec(change, key, name)

  match change {
    :remove => true
    :add(_, _, changes) => if key.is_empty() {
      changes.is_empty()
    } else {
      leaves_name(change, key, name, false)
    }
    else => leaves_name(change, key, name, true)
  }
}

fn leaves_name(change: Change, key: [Text], name: Text, was_there: Bool) -> Bool {
  claim result == leaves_name_spec(change, key, name, was_there)

  match change {
    :set(value) => name_of(value, key) == name
    :inside(_, changes) | :add(_, _, changes) => {
      if key.is_empty() { return false }
      inner = changes.get(key[0]) else return was_there
      leaves_name(inner, key[1..], name, was_there)
    }
    :remove | :items(_, _, _) => false
  }
}

proof fn name_survives(
  change: Change,
  key: [Text],
  name: Text,
  was_there: Bool,
  before: Value?,
  after: Value?,
) {
  claim if leaves_name_spec(change, key, name, was_there)
      and (not was_there or name_at(before, key) == name)
      and is_applied(change, after)
      and (touches(change, key) or identical(value_at(after, key), value_at(before, key))) {
    name_at(after, key) == name
  }

  if change is :inside(_, changes) | :add(_, _, changes)
      and not key.is_empty()
      and changes.get(key[0]) is some(inner) {
    name_survives(
      inner,
      key[1..],
      name,
      was_there,
      child_of(before, key[0]),
      child_of(after, key[0]),
    )
  }
}

// Returns the array with the items in `outcomes` in place of those in `had`.
fn arrange(
  items: [Value],
  key: [Text],
  changes: Map<Text, Change>,
  had: Map<Text, Value>,
  outcomes: Map<Text, Value>,
) -> List<Value> {
  claim if holds_exactly(items, key, changes, had)
      and is_by_name(outcomes, key)
      and every name, _ in outcomes {
        changes.has(name) and (had.has(name) or changes.get(name) is some(:add(_, _, _)))
      } {
    holds_exactly(result, key, changes, outcomes)
      and identical(others(result, key, changes), others(items, key, changes))
      and (every name: Text {
        changes.has(name) or identical(with_name(result, key, name), with_name(items, key, name))
      })
      and if every name: Text { identical(outcomes.get(name), had.get(name)) } {
        identical(result, items)
      }
  }

  new_items(:front, key, changes, had, outcomes)
    + updated(items, key, changes, outcomes)
    + new_items(:end, key, changes, had, outcomes)
}

fn goes_to(place: Place, change: read Change?) -> Bool {
  change is some(:add(wanted, _, _)) and wanted == place
}

fn new_items(
  place: Place,
  key: [Text],
  changes: Map<Text, Change>,
  had: Map<Text, Value>,
  outcomes: Map<Text, Value>,
) -> List<Value> {
  claim if every name, _ in outcomes { had.has(name) } { result.is_empty() }
  claim if is_by_name(outcomes, key) {
    others(result, key, changes).is_empty() and every name: Text {
      identical(
        with_name(result, key, name),
        if not had.has(name) and goes_to(place, changes.get(name)) {
          as_list(outcomes.get(name))
        } else {
          []
        },
      )
    }
  }

  var added = List<Value>()
  for name, item in outcomes {
    invariant if every other, _ in outcomes { had.has(other) } { added.is_empty() }
    invariant if is_by_name(outcomes, key) {
      others(added, key, changes).is_empty() and every other: Text {
        identical(
          with_name(added, key, other),
          if not _rest.has(other) and not had.has(other) and goes_to(place, changes.get(other)) {
            as_list(outcomes.get(other))
          } else {
            []
          },
        )
      }
    }

    if not had.has(name) and goes_to(place, changes.get(name)) { added.push(item) }
  }

  added
}

// Puts each changed item in its old place, and drops those that were removed.
fn updated(
  items: [Value],
  key: [Text],
  changes: Map<Text, Change>,
  outcomes: Map<Text, Value>,
) -> List<Value> {
  spec has_unique_names = is_by_name(outcomes, key)
    and every name, _ in changes { with_name(items, key, name).size <= 1 }
  claim if has_unique_names { is_updated(result, items, key, changes, outcomes) }

  var kept = List<Value>()
  for at, item in items {
    invariant if has_unique_names { is_updated(kept, items[..at], key, changes, outcomes) }

    if name_of(item, key) is some(name) and changes.has(name) {
      if outcomes.get(name) is some(replacement) { kept.push(replacement) }
    } else {
      kept.push(item)
    }
  }

  kept
}

spec fn is_updated(
  kept: [Value],
  items: [Value],
  key: [Text],
  changes: Map<Text, Change>,
  outcomes: Map<Text, Value>,
) -> Bool {
  identical(others(kept, key, changes), others(items, key, changes))
    and (every name: Text {
      had = with_name(items, key, name)
      identical(
        with_name(kept, key, name),
        if changes.has(name) and not had.is_empty() { as_list(outcomes.get(name)) } else { had },
      )
    })
    and if every item in items {
      if name_at(item, key) is some(name) and changes.has(name) {
        identical(outcomes.get(name), item)
      }
    } {
      identical(kept, items)
    }
}

// Returns the paths of the items that `change` has changes inside, but that `current` lacks.
pub fn skipped(change: Change, current: read Value?) -> List<KeyPath> {
  var paths = List<KeyPath>()
  match change {
    :inside(_, changes) | :add(_, _, changes) => for key, inner in changes {
      for path in skipped(inner, child_of(current, key)) { paths.push([key] + path) }
    }
    :items(_, key, changes) => {
      items: [Value] = items_of(current) else []
      had = items_to_change(items, key, changes)
      for name, inner in changes {
        item: read Value? = had.get(name)
        if item is none and inner is not :add(_, _, _) | :remove {
          paths.push([name])
        } else {
          for path in skipped(inner, item) { paths.push([name] + path) }
        }
      }
    }
    :set(_) | :remove => {}
  }

  paths
}
