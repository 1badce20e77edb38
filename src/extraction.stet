// Decides what goes in a recipe.
import ./changes { Change, step_at, touches }
import ./churn { Filter, covers, is_unrequested_churn, is_wanted }
import ./differences
import ./steps { Step, steps_of }
import ./value { KeyPath, Value }

pub data Extraction { kept: Change?, left_out: List<Step> }

// A request that no change is at or inside.
pub data UnmatchedRequest { path: KeyPath }

pub fn extract(before: Value, after: Value, filter: Filter) -> Extraction {
  // **A value that changed while idle is left out unless it's requested,** and no other is.
  claim if succeeds {
    every path: [Text] {
      identical(
        step_at(result.kept, path),
        if is_wanted(filter, path) {
          step_at(differences.between(before, after), path)
        } else {
          none
        },
      )
    }
  }

  claim if succeeds and result.kept is some(change) {
    every path: [Text] {
      not (is_unrequested_churn(filter, path) and touches(change, path))
    }
  }

  found = differences.between(before, after)
  all_steps = steps_of(found)
  for request in filter.requested {
    if not all_steps.any(step => covers(request, step.path)) {
      fail UnmatchedRequest { path: request }
    }
  }

  Extraction {
    kept: if found is some(change) { filter.keep(change, []) } else { none },
    left_out: all_steps.filter(step => not filter.allows(step.path)),
  }
}
