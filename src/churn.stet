// Leaves out the values that change by themselves.
import ./changes { Change, step_at }
import ./value { KeyPath, Value, child_of, is_same, same, value_at }

pub data Filter {
  idle: List<Value>,         // Snapshots between which nobody changed anything on purpose.
  requested: List<KeyPath>,  // These values, and all that's inside them, are kept anyway.
}

pub spec fn changed_while_idle(idle: [Value], path: [Text]) -> Bool {
  any i in 1..idle.size {
    not same(value_at(idle[i - 1], path), value_at(idle[i], path))
  }
}

pub spec fn is_requested(requested: [KeyPath], path: [Text]) -> Bool {
  any request in requested { request.is_prefix_of(path) }
}

pub spec fn is_wanted(filter: Filter, path: [Text]) -> Bool {
  opaque
  is_requested(filter.requested, path) or not changed_while_idle(filter.idle, path)
}

pub fn Filter.allows(self, path: [Text]) -> Bool {
  claim result == is_wanted(self, path)

  if @requested.any(request => covers(request, path)) { return true }
  for i in 1..@idle.size {
    if not is_same(look_up(@idle[i - 1], path), look_up(@idle[i], path)) { return false }
  }

  true
}

pub fn covers(request: [Text], path: [Text]) -> Bool {
  claim result == request.is_prefix_of(path)

  request.size <= path.size and path[..request.size] == request
}

fn look_up(value: read Value?, path: [Text]) -> read Value? {
  claim identical(result, value_at(value, path))

  if path.is_empty() { value } else { look_up(child_of(value, path[0]), path[1..]) }
}

// Returns the steps of `change` that the filter allows, or none if there aren't any. `at` is the
// path that `change` applies to.
pub fn Filter.keep(self, change: Change, at: [Text]) -> Change? {
  claim every path: [Text] {
    identical(
      step_at(result, path),
      if is_wanted(self, at + path) { step_at(change, path) } else { none },
    )
  }

  proof maps_go_by_entries()
  if change is :inside(format, changes) and not changes.is_empty() {
    var kept = Map<Text, Change>()
    for key, inner in changes {
      invariant every done, _ in kept { changes.has(done) and not _rest.has(done) }
      invariant every done, below in changes {
        _rest.has(done) or every path: [Text] {
          identical(
            step_at(kept.get(done), path),
            if is_wanted(self, at + [done] + path) { step_at(below, path) } else { none },
          )
        }
      }

      if @keep(inner, at + [key]) is some(allowed) { kept[key] = allowed }
    }

    prove every path: [Text] {
      path.is_empty()
        or identical(
          step_at(kept.get(path[0]), path[1..]),
          if is_wanted(self, at + path) { step_at(change, path) } else { none },
        )
    }

    return if kept.is_empty() { none } else { :inside(format, kept) }
  }

  if @allows(at) { change } else { none }
}
