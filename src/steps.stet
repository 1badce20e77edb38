// Lists a change's steps, and words them for a person to review.
import json
import printf
import ./changes { Change, changes_in, step_at }
import ./key_paths
import ./value { KeyPath, Value }

pub data Step { path: KeyPath, change: Change }

// Does the list have every step of the change, and nothing else?
pub spec fn lists_exactly(steps: [Step], change: Change?) -> Bool {
  (every step in steps { identical(step_at(change, step.path), step.change) })
    and every path: [Text] {
      step_at(change, path) is none or any step in steps { step.path == path }
    }
}

pub fn steps_of(change: Change?) -> List<Step> {
  claim lists_exactly(result, change)

  var steps = List<Step>()
  if change is some(found) { add_steps(edit steps, found, []) }
  steps
}

// `at` is the path that `change` applies to.
fn add_steps(edit steps: List<Step>, change: Change, at: [Text]) {
  claim steps.size >= (old steps).size
  claim every i in 0..(old steps).size { identical(steps[i], (old steps)[i]) }
  claim every i in (old steps).size..steps.size { is_step_of(steps[i], change, at) }
  claim every path: [Text] {
    step_at(change, path) is none or any step in steps { step.path == at + path }
  }

  if change.is_step() { steps.push(Step { path: at, change: change.as_step() }) }
  if changes_in(change) is some(changes) {
    for key, inner in changes { add_steps(edit steps, inner, at + [key]) }
  }
}

spec fn is_step_of(step: Step, change: Change, at: [Text]) -> Bool {
  at.is_prefix_of(step.path) and identical(step_at(change, step.path[at.size..]), step.change)
}

// Returns one line, which is safe to print whatever the keys and strings hold.
pub fn Step.describe(self) -> Text {
  path = key_paths.show(@path)
  printf.replace_control_chars(match @change {
    :set(value) => "set {path} to {summary(value)}"
    :remove => "remove {path}"
    :inside(_, _) => "add the dictionary {path}"
    :items(_, _, _) => "change the items of {path}"
    :add(place, _, _) => "add {path} at the {place.name}"
  })
}

fn summary(value: Value) -> Text {
  match value {
    :null => "null"
    :boolean(flag) => "{flag}"
    :integer(number) => "integer {number}"
    :real(bits) => "real {F64.from_bits(bits)}"
    :date(bits) => "date {date_text(F64.from_bits(bits))}"
    :string(text) => json.quote(text)
    :bytes(contents) => "data of {contents.size.with_noun("byte", "bytes")}"
    :uid(number) => "UID {number}"
    :array(items) => "array of {items.size.with_noun("item", "items")}"
    :dictionary(entries) => "dictionary of {entries.size.with_noun("key", "keys")}"
    :embedded(format, root) => "{summary(root)}, stored as {format.name}"
  }
}

const seconds_from_1970_to_2001 = 978_307_200.0

fn date_text(seconds: F64) -> Text {
  unix_ms = ((seconds + seconds_from_1970_to_2001) * 1000.0).round().to_int()
  if unix_ms is some(ms) and Moment.checked_from_ms(ms) is some(moment) { return "{moment}" }
  "{seconds} seconds from 2001"
}
