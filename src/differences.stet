// Finds the change that leads from one snapshot to another.
import ./changes { Change, is_applied, is_through_items, step_at, touches }
import ./value { Value, child_of, entries_of, is_same, layers_of, same, same_by_keys, value_at }

// Two dictionaries never differ as a whole. Only their keys' values do.
pub spec fn differs(before: Value?, after: Value?) -> Bool {
  not same(before, after) and (entries_of(before) is none or entries_of(after) is none)
}

// A value that appears, disappears or is replaced takes every path inside it along, since a step
// at one of those would create it.
pub spec fn changed_at(first: Value?, second: Value?, path: [Text]) -> Bool {
  if path.is_empty() or entries_of(first) is none or entries_of(second) is none {
    not same(first, second)
  } else {
    changed_at(child_of(first, path[0]), child_of(second, path[0]), path[1..])
  }
}

// As `changed_at`, but a change inside a dictionary at `path` doesn't count.
pub spec fn replaced_at(first: Value?, second: Value?, path: [Text]) -> Bool {
  if path.is_empty() or entries_of(first) is none or entries_of(second) is none {
    differs(first, second)
  } else {
    replaced_at(child_of(first, path[0]), child_of(second, path[0]), path[1..])
  }
}

// Was the value at `path` added, removed or replaced by itself, and not as part of something
// around it? A new dictionary isn't an edit, but each of its other values is.
pub spec fn is_edit(before: Value?, after: Value?, path: [Text]) -> Bool {
  if entries_of(after) is not none and (before is none or entries_of(before) is not none) {
    not path.is_empty() and is_edit(child_of(before, path[0]), child_of(after, path[0]), path[1..])
  } else {
    path.is_empty() and not same(before, after)
  }
}

// Returns none if nothing differs.
pub fn between(before: read Value?, after: read Value?) -> Change? {
  claim (result is none) == same(before, after)

  // The change leads to AFTER's values, covers every difference, and has no step anywhere else.
  claim if result is some(change) { is_applied(change, after) }
  claim every path: [Text] {
    if differs(value_at(before, path), value_at(after, path)) {
      result is some(change) and touches(change, path)
    }
  }

  claim every path: [Text] {
    if step_at(result, path) is not none { differs(value_at(before, path), value_at(after, path)) }
  }

  claim every path: [Text] {
    if is_edit(before, after, path) { step_at(result, path) is some(:set(_) | :remove) }
  }

  claim every path: [Text] {
    if result is some(change) and touches(change, path) { changed_at(before, after, path) }
  }

  claim every path: [Text] { not is_through_items(result, path) }

  some(value) = after else return if before is none { none } else { :remove }

  // A new dictionary is added key by key too, since another machine may have one there already.
  if entries_of(after) is none or (before is not none and entries_of(before) is none) {
    return if is_same(before, after) { none } else { :set(value) }
  }

  var changes = Map<Text, Change>()
  keys = keys_of_either(before, after)
  for key in keys {
    invariant changes.is_empty() == every done in keys {
      _rest.has(done) or same(child_of(before, done), child_of(after, done))
    }

    invariant every done, change in changes { is_applied(change, child_of(after, done)) }
    invariant every done in keys {
      _rest.has(done) or every path: [Text] {
        if differs(value_at(child_of(before, done), path), value_at(child_of(after, done), path)) {
          changes.get(done) is some(change) and touches(change, path)
        }
      }
    }

    invariant every done, change in changes {
      every path: [Text] {
        if step_at(change, path) is not none {
          differs(value_at(child_of(before, done), path), value_at(child_of(after, done), path))
        }
      }
    }

    invariant every done in keys {
      _rest.has(done) or every path: [Text] {
        if is_edit(child_of(before, done), child_of(after, done), path) {
          step_at(changes.get(done), path) is some(:set(_) | :remove)
        }
      }
    }

    invariant every done, change in changes {
      every path: [Text] {
        if touches(change, path) {
          changed_at(child_of(before, done), child_of(after, done), path)
        }
      }
    }

    invariant every _, change in changes {
      every path: [Text] { not is_through_items(change, path) }
    }

    if between(child_of(before, key), child_of(after, key)) is some(change) {
      changes[key] = change
    }
  }

  prove every path: [Text] {
    if differs(value_at(before, path), value_at(after, path)) and not path.is_empty() {
      keys.has(path[0]) and changes.get(path[0]) is some(change) and touches(change, path[1..])
    }
  }

  proof same_by_keys(before, after)
  if changes.is_empty() and before is not none { none } else { :inside(layers_of(value), changes) }
}

pub fn keys_of_either(first: read Value?, second: read Value?) -> Set<Text> {
  claim every key: Text {
    result.has(key) == (child_of(first, key) is not none or child_of(second, key) is not none)
  }

  var keys = Set<Text>()
  if entries_of(first) is some(entries) { keys.extend(entries.keys()) }
  if entries_of(second) is some(entries) { keys.extend(entries.keys()) }
  keys
}
