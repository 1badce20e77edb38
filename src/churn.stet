// Says which values change by themselves, as the idle snapshots show.
import ./differences { changed_at, differs, replaced_at }
import ./drift { Drift, describes }
import ./value { Value, child_of, same_everywhere, value_at }

pub type Churn {
  pub readonly idle: List<Value>,  // Nobody changed anything on purpose between these.
  drifts: List<Drift?>,            // How each idle snapshot differs from the next.
}
  claim @drifts.size == max(@idle.size - 1, 0)
  claim every i in 1..@idle.size { describes(@drifts[i - 1], @idle[i - 1], @idle[i]) }

pub fn Churn.new(take idle: List<Value>) -> Churn {
  var drifts = List<Drift?>()
  for i in 1..idle.size { drifts.push(drift.between(idle[i - 1], idle[i])) }
  Churn { idle, drifts }
}

// Did anything change at, around or inside `path`?
pub spec fn changed_while_idle(idle: [Value], path: [Text]) -> Bool {
  any i in 1..idle.size { changed_at(idle[i - 1], idle[i], path) }
}

// Did the value at `path`, or one around it, appear, disappear or get replaced?
pub spec fn replaced_while_idle(idle: [Value], path: [Text]) -> Bool {
  any i in 1..idle.size { replaced_at(idle[i - 1], idle[i], path) }
}

// Did this very value change?
pub spec fn differed_while_idle(idle: [Value], path: [Text]) -> Bool {
  any i in 1..idle.size {
    differs(value_at(idle[i - 1], path), value_at(idle[i], path))
  }
}

pub fn Churn.has_changed(self, path: [Text]) -> Bool {
  claim result == changed_while_idle(@idle, path)

  for i in 1..@idle.size {
    if drift.has_changed(@drifts[i - 1], path) { return true }
  }

  false
}

pub fn Churn.was_replaced(self, path: [Text]) -> Bool {
  claim result == replaced_while_idle(@idle, path)

  for i in 1..@idle.size {
    if drift.was_replaced(@drifts[i - 1], path) { return true }
  }

  false
}

// Is one path at or inside the other?
pub spec fn overlap(a: [Text], b: [Text]) -> Bool { a.is_prefix_of(b) or b.is_prefix_of(a) }

// A value that changed while idle makes churn of every path around it and inside it.
pub proof fn spreads_along_path(idle: [Value], path: [Text], other: [Text]) {
  require differed_while_idle(idle, path), overlap(other, path)

  claim changed_while_idle(idle, other)
  claim if path.is_prefix_of(other) { replaced_while_idle(idle, other) }

  prove every i in 1..idle.size {
    if differs(value_at(idle[i - 1], path), value_at(idle[i], path)) {
      changed_at(idle[i - 1], idle[i], other)
        and (not path.is_prefix_of(other) or replaced_at(idle[i - 1], idle[i], other))
    }
  } by {
    changed_along_path(idle[i - 1], idle[i], path, other)
  }
}

// A difference counts as a change of everything around it and everything inside it.
proof fn changed_along_path(first: Value?, second: Value?, path: [Text], other: [Text]) {
  require differs(value_at(first, path), value_at(second, path)), overlap(other, path)

  claim changed_at(first, second, other)
  claim if path.is_prefix_of(other) { replaced_at(first, second, other) }

  same_everywhere(first, second, path)
  if not path.is_empty() and not other.is_empty() {
    changed_along_path(child_of(first, path[0]), child_of(second, path[0]), path[1..], other[1..])
  }
}
