// What becomes of a target's values when a recipe is extracted and then applied. These claims are
// about the snapshots and the copy, and not about the recipe's steps. The snapshots have a
// dictionary in place of each of the filter's `arrays`, while the target and the copy have real
// ones.
import ./changes {
  Change, apply, is_applied, is_inside_whole, is_skipped, step_at, step_is_applied, value_by_names,
  without_items,
}
import ./filters { Filter, is_excluded, is_unrequested_churn, is_wanted }
import ./differences { changed_at, is_edit }
import ./extraction { extract }
import ./named_arrays { is_in_array, is_new_item }
import ./value { Value, same, same_as_itself, value_at }

// Does the copy have the target's own value at `path`, be it through dictionaries or through items?
spec fn is_kept(change: Change, target: Value?, copied: Value?, path: [Text]) -> Bool {
  identical(value_at(copied, path), value_at(target, path))
    and identical(value_by_names(change, copied, path), value_by_names(change, target, path))
}

// **The target keeps its own value for whatever changed while idle,** or still has none.
pub proof fn churn_never_reaches_the_target(
  before: Value,
  after: Value,
  filter: Filter,
  target: Value?,
) {
  claim if extract(before, after, filter) returns found
      and found.kept is some(change)
      and apply(change, target) returns copied {
    every path: [Text] {
      if is_unrequested_churn(filter, path) { is_kept(change, target, copied, path) }
    }
  }
}

// **The target keeps its own value at an excluded path,** or still has none, unless a value around
// it is set or removed whole.
pub proof fn nothing_excluded_reaches_the_target(
  before: Value,
  after: Value,
  filter: Filter,
  target: Value?,
) {
  claim if extract(before, after, filter) returns found
      and found.kept is some(change)
      and apply(change, target) returns copied {
    every path: [Text] {
      if is_excluded(filter, path) {
        is_inside_whole(change, path) or is_kept(change, target, copied, path)
      }
    }
  }
}

// **The target keeps its own value for whatever wasn't changed between BEFORE and AFTER.**
pub proof fn only_edits_reach_the_target(
  before: Value,
  after: Value,
  filter: Filter,
  target: Value?,
) {
  claim if extract(before, after, filter) returns found
      and found.kept is some(change)
      and apply(change, target) returns copied {
    every path: [Text] {
      changed_at(before, after, path) or is_kept(change, target, copied, path)
    }
  }
}

// **Each edit that isn't churn, or is requested, gives the copy AFTER's value,** unless it's
// excluded or is in an item that the target lacks.
pub proof fn every_wanted_edit_reaches_the_target(
  before: Value,
  after: Value,
  filter: Filter,
  target: Value?,
  path: [Text],
) {
  require is_edit(before, after, path),
    is_wanted(filter, path),
    not is_new_item(filter.arrays, path)

  claim if extract(before, after, filter) returns found {
    found.kept is some(change)
      and if apply(change, target) returns copied {
        if is_in_array(filter.arrays, path) {
          is_skipped(change, copied, path)
            or same(value_by_names(change, copied, path), value_at(after, path))
        } else {
          same(value_at(copied, path), value_at(after, path))
        }
      }
  }

  if extract(before, after, filter) returns found
      and found.kept is some(change)
      and step_at(change, path) is some(step)
      and apply(change, target) returns copied {
    step_is_applied(change, copied, path)
    without_items(change, copied, path)
    if not is_skipped(change, copied, path) {
      one_outcome(step, value_by_names(change, copied, path), value_at(after, path))
    }
  }
}

proof fn one_outcome(step: Change, a: Value?, b: Value?) {
  require step is :set(_) | :remove, is_applied(step, a), is_applied(step, b)

  claim same(a, b)

  if step is :set(wanted) { same_as_itself(wanted) }
}
