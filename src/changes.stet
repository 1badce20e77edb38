// What a recipe does to a value. Changes nest as dictionaries do, so no two of them can overlap.
import ./items
import ./value { Format, KeyPath, Value, child_of, entries_of, format_of, value_at }

pub type Change =
  | set(Value)
  | remove
  // Changes some keys of a dictionary. A missing one is created, as bytes if there's a format,
  // unless all the changes are removals. With no changes, this only makes sure that the dictionary
  // exists.
  | inside(format: Format?, changes: Map<Text, Change>)
  // Changes some items of an array, each by the name that it has at `key`. A missing array is
  // created, as bytes if there's a format, only if an item is added.
  | items(format: Format?, key: KeyPath, changes: Map<Text, Change>)
  // Changes an item as `inside` does, and creates it if the array lacks it. An item that's its own
  // name has no changes.
  | add(place: Place, format: Format?, changes: Map<Text, Change>)

pub type Place = front | end

// Why a change can't be made at `path`.
pub data Conflict { path: KeyPath, problem: Problem }

pub table Problem | text: Str {
  not_dictionary  | "isn't a dictionary, but the recipe has changes inside it"
  not_array       | "isn't an array, but the recipe has changes to its items"
  repeated_name   | "is in its array twice"
  renamed         | "wouldn't have that name after the recipe's changes to it"
}

pub fn Conflict.under(self, key: Str) -> Conflict { Conflict { ..self, path: [key] + @path } }

// Returns the changes to a dictionary's keys or an array's items.
pub fn changes_in(change: read Change?) -> read Map<Text, Change>? {
  match try change {
    :inside(_, changes) | :items(_, _, changes) | :add(_, _, changes) => changes
    :set(_) | :remove => none
  }
}

pub fn change_of(change: read Change?, key: Str) -> read Change? {
  (try changes_in(change)).get(key)
}

// A step is a change that holds no others, or the adding of an item, whose keys are further steps.
pub fn Change.is_step(self) -> Bool {
  match self {
    :inside(_, changes) => changes.is_empty()
    :items(_, _, _) => false
    :set(_) | :remove | :add(_, _, _) => true
  }
}

pub fn Change.as_step(self) -> Change {
  if self is :add(place, format, _) { :add(place, format, Map()) } else { self }
}

pub spec fn step_at(change: Change?, path: [Text]) -> Change? {
  found = try change
  if path.is_empty() {
    return if found.is_step() { found.as_step() } else { none }
  }

  step_at(change_of(found, path[0]), path[1..])
}

// Only the outermost level may be stored another way.
pub spec fn identical_but_for_storage(a: Value, b: Value) -> Bool {
  identical(a, b)
    or (entries_of(a) is some(entries)
      and entries_of(b) is some(others)
      and identical(entries, others))
    or (a is :embedded(_, root) and b is :embedded(_, other) and identical(root, other))
}

// Is the value already as the change wants it?
pub spec fn is_applied(change: Change, value: Value?) -> Bool {
  match change {
    :set(wanted) => value is some(found) and identical_but_for_storage(found, wanted)
    :remove => value is none
    :inside(_, changes) | :add(_, _, changes) => (entries_of(value) is not none
        or (value is none and changes.size > 0))
      and every key, inner in changes { is_applied(inner, child_of(value, key)) }
    :items(_, _, _) => false
  }
}

// Is the value at `path` set, removed or added, or inside one that's set or removed, or on the way
// to one? A path goes through an array by an item's name.
pub spec fn touches(change: Change, path: [Text]) -> Bool {
  changes = changes_in(change) else return true
  path.is_empty() or (changes.get(path[0]) is some(inner) and touches(inner, path[1..]))
}

pub spec fn has_conflict(change: Change, value: Value?) -> Bool {
  :inside(_, changes) = change else return false
  (value is not none and entries_of(value) is none)
    or any key, inner in changes { has_conflict(inner, child_of(value, key)) }
}

// Returns what `current` becomes. A missing value is none.
pub fn apply(change: Change, current: read Value?) -> Value? {
  claim fails == has_conflict(change, current)
  claim if succeeds { is_applied(change, result) }
  claim if is_applied(change, current) { succeeds and identical(result, current) }

  // **Untouched values keep their contents and their types.**
  claim if succeeds {
    every path: [Text] {
      touches(change, path) or identical(value_at(result, path), value_at(current, path))
    }
  }

  proof maps_go_by_entries()
  match change {
    :set(wanted) => in_place_of(current, wanted)
    :remove => none
    :items(format, key, changes) => items.apply(format, key, changes, current)
    :inside(format, changes) | :add(_, format, changes) => {
      var entries = Map<Text, Value>()
      if current is not none {
        entries = entries_of(current) else fail Conflict { path: [], problem: :not_dictionary }
      }

      spec original = entries
      for key, inner in changes {
        invariant every other: Text {
          if _rest.has(other) or not changes.has(other) {
            identical(entries.get(other), original.get(other))
          }
        }

        invariant every done, change_there in changes {
          if not _rest.has(done) {
            is_applied(change_there, entries.get(done))
              and not has_conflict(change_there, original.get(done))
              and every path: [Text] {
                touches(change_there, path)
                  or identical(
                    value_at(entries.get(done), path),
                    value_at(original.get(done), path),
                  )
              }
          }
        }

        invariant if is_applied(change, current) { identical(entries, original) }

        changed = apply(inner, entries.get(key)) catch e { fail e.under(key) }
        if changed is some(child) { entries[key] = child } else { entries.swap_remove(key) }
      }

      if current is some(existing) { return stored_as(format_of(existing), entries) }
      if entries.is_empty() and not changes.is_empty() { return none }
      stored_as(format, entries)
    }
  }
}

// A dictionary or an embedded list that replaces another is stored the way that one was.
fn in_place_of(current: read Value?, wanted: Value) -> Value {
  existing = current else return wanted
  if entries_of(existing) is not none and entries_of(wanted) is some(entries) {
    return stored_as(format_of(existing), entries)
  }

  if format_of(existing) is some(format) and wanted is :embedded(_, root) {
    return :embedded(format, root)
  }

  wanted
}

pub fn stored_as(format: Format?, take entries: Map<Text, Value>) -> Value {
  if format is some(chosen) {
    :embedded(chosen, :dictionary(entries))
  } else {
    :dictionary(entries)
  }
}

// **Applying a recipe twice equals applying it once.**
pub proof fn twice_equals_once(change: Change, current: Value?) {
  claim if apply(change, current) returns once { identical(apply(change, once), once) }
}

pub proof fn step_is_applied(change: Change, value: Value?, path: [Text]) {
  require is_applied(change, value)

  claim if step_at(change, path) is some(step) { is_applied(step, value_at(value, path)) }

  if not path.is_empty() and change is :inside(_, changes) and changes.get(path[0]) is some(inner) {
    step_is_applied(inner, child_of(value, path[0]), path[1..])
  }
}
