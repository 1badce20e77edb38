// What a recipe does to a value. Changes nest as dictionaries do, so no two of them can overlap.
import ./items { is_present_after, others, keeps_name_spec, reaches }
import ./value {
  KeyPath, Layers, Value, child_of, entries_of, in_layers, item_named, items_in, items_of,
  layers_of, value_at, with_name,
}

pub type Change =
  | set(Value)
  | remove
  // Changes some keys of a dictionary. A missing one is created in these layers, unless all the
  // changes are removals. With no changes, this only makes sure that the dictionary exists.
  | inside(layers: Layers, changes: Map<Text, Change>)
  // Changes some items of an array, each by the name that it has at `key`. A missing array is
  // created in these layers, only if an item is added.
  | items(layers: Layers, key: KeyPath, changes: Map<Text, Change>)
  // Changes an item as `inside` does, and creates it if the array lacks it. An item that's its own
  // name has no changes.
  | add(place: Place, layers: Layers, changes: Map<Text, Change>)

pub type Place = front | end

// Why a change can't be made at `path`.
pub data Conflict { path: KeyPath, problem: Problem }

pub table Problem | text: Str {
  not_dictionary  | "isn't a dictionary, but the recipe has changes inside it"
  not_array       | "isn't an array, but the recipe has changes to its items"
  repeated_name   | "is in its array twice"
  renamed         | "wouldn't have that name after the recipe's changes to it"
}

pub fn Conflict.under(self, key: Str) -> Conflict { Conflict { ..self, path: [key] + @path } }

// Returns the changes to a dictionary's keys or an array's items.
pub fn changes_in(change: read Change?) -> read Map<Text, Change>? {
  match try change {
    :inside(_, changes) | :items(_, _, changes) | :add(_, _, changes) => changes
    :set(_) | :remove => none
  }
}

pub fn change_of(change: read Change?, key: Str) -> read Change? {
  (try changes_in(change)).get(key)
}

// A step is a change that holds no others, or the adding of an item, whose keys are further steps.
pub fn Change.is_step(self) -> Bool {
  match self {
    :inside(_, changes) => changes.is_empty()
    :items(_, _, _) => false
    :set(_) | :remove | :add(_, _, _) => true
  }
}

pub fn Change.as_step(self) -> Change {
  if self is :add(place, layers, _) { :add(place, layers, Map()) } else { self }
}

pub spec fn step_at(change: Change?, path: [Text]) -> Change? {
  found = try change
  if path.is_empty() {
    return if found.is_step() { found.as_step() } else { none }
  }

  changes = changes_in(found) else return none
  step_at(changes.get(path[0]), path[1..])
}

// Only the layers around the value itself may differ, and nothing inside it.
pub spec fn identical_but_for_storage(a: Value, b: Value) -> Bool {
  identical(a, b)
    or (entries_of(a) is some(entries)
      and entries_of(b) is some(others)
      and identical(entries, others))
    or (a is :embedded(_, root) and b is :embedded(_, other) and identical(root, other))
}

// Is the value already as the change wants it?
pub spec fn is_applied(change: Change, value: Value?) -> Bool {
  match change {
    :set(wanted) => value is some(found) and identical_but_for_storage(found, wanted)
    :remove => value is none
    :inside(_, changes) | :add(_, _, changes) => (entries_of(value) is not none
        or (value is none and changes.size > 0))
      and every key, inner in changes { is_applied(inner, child_of(value, key)) }
    :items(_, key, changes) => (value is none or items_of(value) is not none)
      and every name, inner in changes {
        item = item_named(value, key, name)
        keeps_name_spec(inner, key, name)
          and with_name(items_in(value), key, name).size <= 1
          and (item is not none or inner is not :add(_, _, _))
          and (not reaches(inner, key, item) or is_applied(inner, item))
      }
  }
}

// Is the value at `path` set, removed or added, or inside one that's set or removed, or on the way
// to one? A path goes through an array by an item's name.
pub spec fn touches(change: Change, path: [Text]) -> Bool {
  changes = changes_in(change) else return true
  path.is_empty() or (changes.get(path[0]) is some(inner) and touches(inner, path[1..]))
}

// Is the path inside a value that's set or removed whole?
pub spec fn is_inside_whole(change: Change, path: [Text]) -> Bool {
  if path.is_empty() { return false }
  changes = changes_in(change) else return true
  changes.get(path[0]) is some(inner) and is_inside_whole(inner, path[1..])
}

pub spec fn has_conflict(change: Change, value: Value?) -> Bool {
  match change {
    :set(_) | :remove => false
    :inside(_, changes) | :add(_, _, changes) => (value is not none and entries_of(value) is none)
      or any key, inner in changes { has_conflict(inner, child_of(value, key)) }
    :items(_, key, changes) => (value is not none and items_of(value) is none)
      or any name, inner in changes {
        item = item_named(value, key, name)
        not keeps_name_spec(inner, key, name)
          or with_name(items_in(value), key, name).size > 1
          or (reaches(inner, key, item) and has_conflict(inner, item))
      }
  }
}

// As `value_at`, but the path also goes by name through the arrays whose items `change` is for.
pub spec fn value_by_names(change: Change?, value: Value?, path: [Text]) -> Value? {
  if path.is_empty() { return value }
  match change {
    some(:items(_, key, changes)) =>
      value_by_names(changes.get(path[0]), item_named(value, key, path[0]), path[1..])
    some(:inside(_, changes) | :add(_, _, changes)) =>
      value_by_names(changes.get(path[0]), child_of(value, path[0]), path[1..])
    else => value_at(value, path)
  }
}

// Does each array have just the items that it should, with those that aren't named as they were?
pub spec fn has_right_items(change: Change, before: Value?, after: Value?) -> Bool {
  match change {
    :set(_) | :remove => true
    :inside(_, changes) | :add(_, _, changes) => every key, inner in changes {
      has_right_items(inner, child_of(before, key), child_of(after, key))
    }
    :items(_, key, changes) => identical(
      others(items_in(after), key, changes),
      others(items_in(before), key, changes),
    )
      and every name, inner in changes {
        (item_named(after, key, name) is not none)
          == is_present_after(inner, item_named(before, key, name))
      }
  }
}

// Returns what `current` becomes. A missing value is none.
pub fn apply(change: Change, current: read Value?) -> Value? {
  claim fails == has_conflict(change, current)
  claim if succeeds { is_applied(change, result) }
  claim if is_applied(change, current) { succeeds and identical(result, current) }

  // **Untouched values keep their contents and their types.**
  claim if succeeds {
    every path: [Text] {
      touches(change, path) or identical(value_at(result, path), value_at(current, path))
    }
  }

  claim if succeeds {
    every path: [Text] {
      touches(change, path)
        or identical(value_by_names(change, result, path), value_by_names(change, current, path))
    }
  }

  // **The items that the recipe doesn't name keep their contents, their types and their order.**
  claim if succeeds { has_right_items(change, current, result) }

  proof maps_go_by_entries()
  match change {
    :set(wanted) => in_place_of(current, wanted)
    :remove => none
    :items(layers, key, changes) => items.apply(layers, key, changes, current)
    :inside(layers, changes) | :add(_, layers, changes) => {
      var entries = Map<Text, Value>()
      if current is not none {
        entries = entries_of(current) else fail Conflict { path: [], problem: :not_dictionary }
      }

      spec original = entries
      for key, inner in changes {
        invariant every other: Text {
          if _rest.has(other) or not changes.has(other) {
            identical(entries.get(other), original.get(other))
          }
        }

        invariant every done, change_there in changes {
          if not _rest.has(done) {
            is_applied(change_there, entries.get(done))
              and not has_conflict(change_there, original.get(done))
              and every path: [Text] {
                touches(change_there, path)
                  or identical(
                    value_at(entries.get(done), path),
                    value_at(original.get(done), path),
                  )
              }
          }
        }

        invariant every done, change_there in changes {
          if not _rest.has(done) {
            has_right_items(change_there, original.get(done), entries.get(done))
              and every path: [Text] {
                touches(change_there, path)
                  or identical(
                    value_by_names(change_there, entries.get(done), path),
                    value_by_names(change_there, original.get(done), path),
                  )
              }
          }
        }

        invariant if is_applied(change, current) { identical(entries, original) }

        changed = apply(inner, entries.get(key)) catch e { fail e.under(key) }
        if changed is some(child) { entries[key] = child } else { entries.swap_remove(key) }
      }

      if current is some(existing) { return in_layers(layers_of(existing), :dictionary(entries)) }
      if entries.is_empty() and not changes.is_empty() { return none }
      in_layers(layers, :dictionary(entries))
    }
  }
}

// A dictionary or an embedded list that replaces another is stored the way that one was.
fn in_place_of(current: read Value?, wanted: Value) -> Value {
  existing = current else return wanted
  if entries_of(existing) is not none and entries_of(wanted) is some(entries) {
    return in_layers(layers_of(existing), :dictionary(entries))
  }

  if existing is :embedded(format, _) and wanted is :embedded(_, root) {
    return :embedded(format, root)
  }

  wanted
}

// **Applying a recipe twice equals applying it once.**
pub proof fn twice_equals_once(change: Change, current: Value?) {
  claim if apply(change, current) returns once { identical(apply(change, once), once) }
}

// Does the path lead through an array whose items the change is for?
pub spec fn is_through_items(change: Change?, path: [Text]) -> Bool {
  if path.is_empty() { return false }
  match change {
    some(:items(_, _, _)) => true
    some(:inside(_, changes) | :add(_, _, changes)) =>
      is_through_items(changes.get(path[0]), path[1..])
    else => false
  }
}

// Is the path at or inside an item that's missing, and that the change doesn't add or remove?
pub spec fn is_skipped(change: Change?, value: Value?, path: [Text]) -> Bool {
  if path.is_empty() { return false }
  match change {
    some(:items(_, key, changes)) => {
      item = item_named(value, key, path[0])
      (item is none and changes.get(path[0]) is some(:set(_) | :inside(_, _) | :items(_, _, _)))
        or is_skipped(changes.get(path[0]), item, path[1..])
    }
    some(:inside(_, changes) | :add(_, _, changes)) =>
      is_skipped(changes.get(path[0]), child_of(value, path[0]), path[1..])
    else => false
  }
}

pub proof fn without_items(change: Change?, value: Value?, path: [Text]) {
  claim if not is_through_items(change, path) {
    identical(value_by_names(change, value, path), value_at(value, path))
      and not is_skipped(change, value, path)
  }

  if not path.is_empty() {
    without_items(change_of(change, path[0]), child_of(value, path[0]), path[1..])
  }
}

pub proof fn step_is_applied(change: Change, value: Value?, path: [Text]) {
  require is_applied(change, value)

  claim if step_at(change, path) is some(step) and step is not :add(_, _, _) {
    is_skipped(change, value, path) or is_applied(step, value_by_names(change, value, path))
  }

  if not path.is_empty() and change_of(change, path[0]) is some(inner) {
    if change is :items(_, key, _) {
      item = item_named(value, key, path[0])
      if reaches(inner, key, item) or inner is :remove { step_is_applied(inner, item, path[1..]) }
    } else {
      step_is_applied(inner, child_of(value, path[0]), path[1..])
    }
  }
}
