// Decides which changes are kept. An exclusion wins over a request, and a request over churn.
import ./changes { Change, changes_in, is_inside_whole, is_through_items, step_at, touches }
import ./churn {
  Churn, changed_while_idle, differed_while_idle, overlap, replaced_while_idle, spreads_along_path,
}
import ./named_arrays { NamedArrays, name_path, name_path_spec }
import ./patterns { Pattern }
import ./value { KeyPath }

pub data Filter {
  churn: Churn,                   // This is left out.
  arrays: NamedArrays,            // These say where each item has its name.
  requested: List<KeyPath> = [],  // What's at or inside these is kept anyway.
  excluded: List<Pattern> = [],   // What these cover is left out, even if it's requested.
}

// Why a step is left out.
pub type Reason =
  | excluded
  | name_excluded  // It adds an item that isn't excluded itself, but whose name is.
  | churn

pub spec fn is_requested(requested: [KeyPath], path: [Text]) -> Bool {
  any request in requested { request.is_prefix_of(path) }
}

pub spec fn is_excluded(filter: Filter, path: [Text]) -> Bool {
  any pattern in filter.excluded { patterns.is_covered(pattern, path) }
}

pub spec fn is_wanted(filter: Filter, path: [Text]) -> Bool {
  opaque
  not is_excluded(filter, path)
    and (is_requested(filter.requested, path) or not changed_while_idle(filter.churn.idle, path))
}

// An item is added unless it came or went while idle, whatever its values did. It needs its name.
pub spec fn is_item_wanted(filter: Filter, path: [Text]) -> Bool {
  opaque
  not is_excluded(filter, path)
    and not is_excluded(filter, name_path_spec(filter.arrays, path))
    and (is_requested(filter.requested, path) or not replaced_while_idle(filter.churn.idle, path))
}

pub spec fn is_step_wanted(filter: Filter, step: Change, path: [Text]) -> Bool {
  if step is :add(_, _, _) { is_item_wanted(filter, path) } else { is_wanted(filter, path) }
}

pub spec fn wanted_step(filter: Filter, step: Change?, path: [Text]) -> Change? {
  claim if is_excluded(filter, path) { result is none }

  if step is some(found) and is_step_wanted(filter, found, path) { step } else { none }
}

// Did this very value change while idle, with no request at, around or inside it? This says what
// has to be protected, apart from `is_wanted`, which says how.
pub spec fn is_unrequested_churn(filter: Filter, path: [Text]) -> Bool {
  opaque
  differed_while_idle(filter.churn.idle, path)
    and every request in filter.requested { not overlap(request, path) }
}

// Returns none if the step is kept.
pub fn Filter.reason_to_leave_out(self, step: Change, path: [Text]) -> Reason? {
  claim (result is none) == is_step_wanted(self, step, path)

  if @excludes(path) { return :excluded }

  // An item that was added without its name would be added again by a second run.
  adds_item = step is :add(_, _, _)
  if adds_item and @excludes(name_path(@arrays, path)) { return :name_excluded }

  if @requested.any(request => covers(request, path)) { return none }
  is_churn = if adds_item { @churn.was_replaced(path) } else { @churn.has_changed(path) }
  if is_churn { :churn } else { none }
}

fn Filter.excludes(self, path: [Text]) -> Bool {
  claim result == is_excluded(self, path)

  @excluded.any(pattern => pattern.covers(path))
}

pub fn covers(request: [Text], path: [Text]) -> Bool {
  claim result == request.is_prefix_of(path)

  request.size <= path.size and path[..request.size] == request
}

// Returns the steps of `change` that the filter allows, or none if there aren't any. `at` is the
// path that `change` applies to.
pub fn Filter.keep(self, change: Change, at: [Text]) -> Change? {
  claim every path: [Text] {
    identical(step_at(result, path), wanted_step(self, step_at(change, path), at + path))
  }

  claim every path: [Text] {
    if result is some(allowed) and touches(allowed, path) { touches(change, path) }
  }

  claim every path: [Text] {
    if is_through_items(result, path) { is_through_items(change, path) }
  }

  // Nothing that's kept is inside unrequested churn, or on the way to it.
  claim every path: [Text] {
    if is_unrequested_churn(self, path) and result is some(allowed) {
      not path.is_prefix_of(at)
        and not (at.is_prefix_of(path) and touches(allowed, path[at.size..]))
    }
  }

  // Nothing that's kept leads to an excluded path, unless it's a value around it that goes whole.
  claim every path: [Text] {
    if is_excluded(self, at + path) and result is some(allowed) and touches(allowed, path) {
      is_inside_whole(allowed, path)
    }
  }

  var kept = Map<Text, Change>()
  if changes_in(change) is some(changes) {
    for key, inner in changes {
      invariant every done, _ in kept { changes.has(done) and not _rest.has(done) }
      invariant every done, below in changes {
        _rest.has(done) or every path: [Text] {
          identical(
            step_at(kept.get(done), path),
            wanted_step(self, step_at(below, path), at + [done] + path),
          )
        }
      }

      invariant every done, allowed in kept {
        every path: [Text] {
          if is_unrequested_churn(self, path) {
            not path.is_prefix_of(at + [done])
              and not ((at + [done]).is_prefix_of(path) and touches(allowed, path[at.size + 1..]))
          }
        }
      }

      invariant every done, allowed in kept {
        every path: [Text] {
          if is_excluded(self, at + [done] + path) and touches(allowed, path) {
            is_inside_whole(allowed, path)
          }
        }
      }

      if @keep(inner, at + [key]) is some(allowed) { kept[key] = allowed }
    }
  }

  prove every path: [Text] {
    path.is_empty()
      or identical(
        step_at(kept.get(path[0]), path[1..]),
        wanted_step(self, step_at(change, path), at + path),
      )
  }

  prove every path: [Text] {
    if is_unrequested_churn(self, path) and overlap(at, path) {
      not is_wanted(self, at) and (not path.is_prefix_of(at) or not is_item_wanted(self, at))
    }
  } by {
    no_step_overlaps_churn(self, path, at)
  }

  if change.is_step() and @reason_to_leave_out(change, at) is none {
    return if change is :add(place, layers, _) { :add(place, layers, kept) } else { change }
  }

  if kept.is_empty() { return none }
  match change {
    :items(layers, key, _) => :items(layers, key, kept)
    :inside(layers, _) | :add(_, layers, _) => :inside(layers, kept)
    :set(_) | :remove => none
  }
}

proof fn no_step_overlaps_churn(filter: Filter, path: [Text], step: [Text]) {
  require is_unrequested_churn(filter, path), overlap(step, path)

  claim not is_wanted(filter, step)
  claim if path.is_prefix_of(step) { not is_item_wanted(filter, step) }

  spreads_along_path(filter.churn.idle, path, step)
}
