// Decides what goes in a recipe.
import ./changes {
  Change, is_applied, is_inside_whole, is_through_items, step_at, step_is_applied, touches,
  without_items,
}
import ./filters {
  Filter, covers, is_excluded, is_step_wanted, is_unrequested_churn, is_wanted, wanted_step,
}
import ./differences { changed_at, is_edit }
import ./key_paths
import ./named_arrays { is_in_array, is_new_item }
import ./patterns { Pattern, is_covered }
import ./steps { Step, steps_of }
import ./value { KeyPath, Value, value_at }

pub data Extraction {
  kept: Change?,
  left_out: List<Step>,
  // These cover no change, kept or left out.
  unmatched: List<Pattern>,
  // These new items aren't excluded themselves, but their names are.
  items_with_excluded_names: List<KeyPath>,
}

// A request that no change is at or inside.
pub data UnmatchedRequest { path: KeyPath }

// The snapshots, the idle ones included, have a dictionary in place of each of the filter's
// `arrays`.
pub fn extract(before: Value, after: Value, filter: Filter) -> Extraction {
  // **A value that changed while idle is left out unless it's requested,** and so is one that's
  // excluded. No other is.
  claim if succeeds {
    every path: [Text] {
      identical(
        step_at(result.kept, path),
        wanted_step(
          filter,
          step_at(named_arrays.between(before, after, filter.arrays), path),
          path,
        ),
      )
    }
  }

  claim if succeeds and result.kept is some(change) {
    every path: [Text] {
      not (is_unrequested_churn(filter, path) and touches(change, path))
    }
  }

  // **The recipe has no change at or inside a path that's excluded.**
  claim if succeeds {
    every path: [Text] {
      not is_excluded(filter, path) or step_at(result.kept, path) is none
    }
  }

  claim if succeeds and result.kept is some(change) {
    every path: [Text] {
      if is_excluded(filter, path) and touches(change, path) { is_inside_whole(change, path) }
    }
  }

  claim if succeeds and result.kept is some(change) {
    every path: [Text] { changed_at(before, after, path) or not touches(change, path) }
  }

  claim if succeeds {
    every path: [Text] {
      if is_edit(before, after, path)
          and is_wanted(filter, path)
          and not is_new_item(filter.arrays, path) {
        step_at(result.kept, path) is some(step)
          and step is :set(_) | :remove
          and is_applied(step, value_at(after, path))
      }
    }
  }

  claim if succeeds {
    every path: [Text] {
      is_in_array(filter.arrays, path) or not is_through_items(result.kept, path)
    }
  }

  // Every other step is listed as left out, and no step that's kept is.
  claim if succeeds {
    every step in result.left_out {
      identical(step_at(named_arrays.between(before, after, filter.arrays), step.path), step.change)
        and step_at(result.kept, step.path) is none
    }
  }

  claim if succeeds {
    every path: [Text] {
      step_at(named_arrays.between(before, after, filter.arrays), path) is none
        or step_at(result.kept, path) is not none
        or any step in result.left_out { step.path == path }
    }
  }

  // It's refused exactly when a request has no change at or inside it.
  claim succeeds == every request in filter.requested {
    any path: [Text] {
      request.is_prefix_of(path)
        and step_at(named_arrays.between(before, after, filter.arrays), path) is not none
    }
  }

  // A pattern is unmatched exactly when it covers no change.
  claim if succeeds {
    every pattern in filter.excluded {
      result.unmatched.has(pattern) == every path: [Text] {
        not is_covered(pattern, path)
          or step_at(named_arrays.between(before, after, filter.arrays), path) is none
      }
    }
  }

  found = named_arrays.between(before, after, filter.arrays)
  spec plain = differences.between(before, after)
  prove every path: [Text] {
    if step_at(plain, path) is some(step) and step is :set(_) | :remove {
      is_applied(step, value_at(after, path))
    }
  } by {
    without_items(plain, after, path)
    if plain is some(whole) { step_is_applied(whole, after, path) }
  }

  all_steps = steps_of(found)
  for request in filter.requested {
    if not all_steps.any(step => covers(request, step.path)) {
      fail UnmatchedRequest { path: request }
    }
  }

  var left_out = List<Step>(), items_with_excluded_names = List<KeyPath>()
  for at, step in all_steps {
    invariant identical(
      left_out,
      all_steps[..at].filter(done => not is_step_wanted(filter, done.change, done.path)),
    )

    reason = filter.reason_to_leave_out(step.change, step.path) else continue
    left_out.push(step)
    if reason is :name_excluded { items_with_excluded_names.push(step.path) }
  }

  Extraction {
    kept: if found is some(change) { filter.keep(change, []) } else { none },
    left_out,
    unmatched: filter.excluded.filter(
      pattern => not all_steps.any(step => pattern.covers(step.path))
    ),
    items_with_excluded_names,
  }
}

pub fn Extraction.warnings(self) -> List<Text> {
  @unmatched.map(pattern => "--exclude {pattern.typed} matches no change")
    + @items_with_excluded_names.map(
      item => "{key_paths.show(item)} isn't added, since its name is excluded"
    )
}

// The lines that an administrator approves a recipe by.
pub fn Extraction.listing(self) -> List<Text> {
  spec kept_count = steps_of(@kept).size
  claim result.size == kept_count + @left_out.size + if @kept is none { 1 } else { 0 }
  claim every i, step in steps_of(@kept) { result[i] == step.describe() }
  claim every i, step in @left_out { result[kept_count + i] == "left out: {step.describe()}" }

  var lines = steps_of(@kept).map(step => step.describe())
  lines.append(@left_out.map(step => "left out: {step.describe()}"))
  if @kept is none { lines.push("no changes to copy") }
  lines
}
