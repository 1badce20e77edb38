// What becomes of a target's values when a recipe is extracted and then applied. These claims are
// about the snapshots and the copy, and not about the recipe's steps.
import ./changes { apply }
import ./churn { Filter, is_unrequested_churn }
import ./extraction { extract }
import ./value { Value, value_at }

// **The target keeps its own value for whatever changed while idle,** or still has none.
pub proof fn churn_never_reaches_the_target(
  before: Value,
  after: Value,
  filter: Filter,
  target: Value?,
) {
  claim if extract(before, after, filter) returns found
      and found.kept is some(change)
      and apply(change, target) returns copied {
    every path: [Text] {
      if is_unrequested_churn(filter, path) {
        identical(value_at(copied, path), value_at(target, path))
      }
    }
  }
}
