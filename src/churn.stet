// Leaves out the values that change by themselves.
import ./changes { Change, step_at, touches }
import ./differences { changed_at, differs }
import ./value { KeyPath, Value, child_of, entries_of, is_same, same, same_everywhere, value_at }

pub data Filter {
  idle: List<Value>,         // Snapshots between which nobody changed anything on purpose.
  requested: List<KeyPath>,  // These values, and all that's inside them, are kept anyway.
}

pub spec fn changed_while_idle(idle: [Value], path: [Text]) -> Bool {
  any i in 1..idle.size { changed_at(idle[i - 1], idle[i], path) }
}

pub spec fn is_requested(requested: [KeyPath], path: [Text]) -> Bool {
  any request in requested { request.is_prefix_of(path) }
}

pub spec fn is_wanted(filter: Filter, path: [Text]) -> Bool {
  opaque
  is_requested(filter.requested, path) or not changed_while_idle(filter.idle, path)
}

// Is one path at or inside the other?
pub spec fn overlap(a: [Text], b: [Text]) -> Bool { a.is_prefix_of(b) or b.is_prefix_of(a) }

// Did this very value change while idle, with no request at, around or inside it? This says what
// has to be protected, apart from `is_wanted`, which says how.
pub spec fn is_unrequested_churn(filter: Filter, path: [Text]) -> Bool {
  opaque
  (any i in 1..filter.idle.size {
    differs(value_at(filter.idle[i - 1], path), value_at(filter.idle[i], path))
  }) and every request in filter.requested { not overlap(request, path) }
}

pub fn Filter.allows(self, path: [Text]) -> Bool {
  claim result == is_wanted(self, path)

  if @requested.any(request => covers(request, path)) { return true }
  for i in 1..@idle.size {
    if has_changed(@idle[i - 1], @idle[i], path) { return false }
  }

  true
}

pub fn covers(request: [Text], path: [Text]) -> Bool {
  claim result == request.is_prefix_of(path)

  request.size <= path.size and path[..request.size] == request
}

fn has_changed(first: read Value?, second: read Value?, path: [Text]) -> Bool {
  claim result == changed_at(first, second, path)

  if path.is_empty() or entries_of(first) is none or entries_of(second) is none {
    return not is_same(first, second)
  }

  has_changed(child_of(first, path[0]), child_of(second, path[0]), path[1..])
}

// Returns the steps of `change` that the filter allows, or none if there aren't any. `at` is the
// path that `change` applies to.
pub fn Filter.keep(self, change: Change, at: [Text]) -> Change? {
  claim every path: [Text] {
    identical(
      step_at(result, path),
      if is_wanted(self, at + path) { step_at(change, path) } else { none },
    )
  }

  claim every path: [Text] {
    if result is some(allowed) and touches(allowed, path) { touches(change, path) }
  }

  // Nothing that's kept is inside unrequested churn, or on the way to it.
  claim every path: [Text] {
    if is_unrequested_churn(self, path) and result is some(allowed) {
      not path.is_prefix_of(at)
        and not (at.is_prefix_of(path) and touches(allowed, path[at.size..]))
    }
  }

  if change is :inside(format, changes) and not changes.is_empty() {
    var kept = Map<Text, Change>()
    for key, inner in changes {
      invariant every done, _ in kept { changes.has(done) and not _rest.has(done) }
      invariant every done, below in changes {
        _rest.has(done) or every path: [Text] {
          identical(
            step_at(kept.get(done), path),
            if is_wanted(self, at + [done] + path) { step_at(below, path) } else { none },
          )
        }
      }

      if @keep(inner, at + [key]) is some(allowed) { kept[key] = allowed }
    }

    prove every path: [Text] {
      path.is_empty()
        or identical(
          step_at(kept.get(path[0]), path[1..]),
          if is_wanted(self, at + path) { step_at(change, path) } else { none },
        )
    }

    return if kept.is_empty() { none } else { :inside(format, kept) }
  }

  prove every path: [Text] {
    if is_unrequested_churn(self, path) and overlap(at, path) { not is_wanted(self, at) }
  } by {
    no_step_overlaps_churn(self, path, at)
  }

  if @allows(at) { change } else { none }
}

proof fn no_step_overlaps_churn(filter: Filter, path: [Text], step: [Text]) {
  require is_unrequested_churn(filter, path), overlap(step, path)

  claim not is_wanted(filter, step)

  prove every i in 1..filter.idle.size {
    if differs(value_at(filter.idle[i - 1], path), value_at(filter.idle[i], path)) {
      changed_at(filter.idle[i - 1], filter.idle[i], step)
    }
  } by {
    changed_along_path(filter.idle[i - 1], filter.idle[i], path, step)
  }
}

// A difference counts as a change of everything around it and everything inside it.
proof fn changed_along_path(first: Value?, second: Value?, path: [Text], other: [Text]) {
  require differs(value_at(first, path), value_at(second, path)), overlap(other, path)

  claim changed_at(first, second, other)

  same_everywhere(first, second, path)
  if not path.is_empty() and not other.is_empty() {
    changed_along_path(child_of(first, path[0]), child_of(second, path[0]), path[1..], other[1..])
  }
}
