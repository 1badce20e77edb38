// Records where two idle snapshots differ, so that they're compared once and not for every change.
import ./differences { changed_at, differs, keys_of_either, replaced_at }
import ./value { Value, child_of, entries_of, is_same, same, same_by_keys }

pub type Drift =
  | replaced                  // The value appeared, disappeared or was replaced.
  | inside(Map<Text, Drift>)  // It's a dictionary in both, and these keys drifted.

pub spec fn describes(drift: Drift?, first: Value?, second: Value?) -> Bool {
  if drift is some(found) { is_drift(found, first, second) } else { same(first, second) }
}

spec fn is_drift(drift: Drift, first: Value?, second: Value?) -> Bool {
  :inside(keys) = drift else return differs(first, second)
  entries_of(first) is not none
    and entries_of(second) is not none
    and not same(first, second)
    and (every key, inner in keys { is_drift(inner, child_of(first, key), child_of(second, key)) })
    and every key: Text {
      keys.has(key) or same(child_of(first, key), child_of(second, key))
    }
}

// Returns none if nothing differs.
pub fn between(first: read Value?, second: read Value?) -> Drift? {
  claim describes(result, first, second)

  if entries_of(first) is none or entries_of(second) is none {
    return if is_same(first, second) { none } else { :replaced }
  }

  var drifted = Map<Text, Drift>()
  keys = keys_of_either(first, second)
  for key in keys {
    invariant every done, inner in drifted {
      is_drift(inner, child_of(first, done), child_of(second, done))
    }

    invariant every done in keys {
      _rest.has(done) or drifted.has(done) or same(child_of(first, done), child_of(second, done))
    }

    invariant drifted.is_empty() == every done in keys {
      _rest.has(done) or same(child_of(first, done), child_of(second, done))
    }

    if between(child_of(first, key), child_of(second, key)) is some(inner) { drifted[key] = inner }
  }

  proof same_by_keys(first, second)
  if drifted.is_empty() { none } else { :inside(drifted) }
}

// Did anything differ at, around or inside `path`?
pub fn has_changed(drift: read Drift?, path: [Text]) -> Bool {
  claim every first: Value?, second: Value? {
    if describes(drift, first, second) { result == changed_at(first, second, path) }
  }

  drift_at(drift, path) is not none
}

// Did the value at `path`, or one around it, appear, disappear or get replaced?
pub fn was_replaced(drift: read Drift?, path: [Text]) -> Bool {
  claim every first: Value?, second: Value? {
    if describes(drift, first, second) { result == replaced_at(first, second, path) }
  }

  drift_at(drift, path) is some(:replaced)
}

// Every path inside a value that was replaced counts as replaced too.
fn drift_at(drift: read Drift?, path: [Text]) -> read Drift? {
  claim every first: Value?, second: Value? {
    if describes(drift, first, second) {
      (result is not none) == changed_at(first, second, path)
        and (result is some(:replaced)) == replaced_at(first, second, path)
    }
  }

  prove every first: Value?, second: Value? {
    if same(first, second) {
      not changed_at(first, second, path) and not replaced_at(first, second, path)
    }
  } by {
    unchanged_if_same(first, second, path)
  }

  some(:inside(keys)) = drift else return drift
  if path.is_empty() { drift } else { drift_at(keys.get(path[0]), path[1..]) }
}

proof fn unchanged_if_same(first: Value?, second: Value?, path: [Text]) {
  claim if same(first, second) {
    not changed_at(first, second, path) and not replaced_at(first, second, path)
  }

  same_by_keys(first, second)
  if not path.is_empty() {
    unchanged_if_same(child_of(first, path[0]), child_of(second, path[0]), path[1..])
  }
}
