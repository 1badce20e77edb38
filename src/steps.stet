// Lists a change's steps, and words them for a person to review.
import json
import printf
import ./changes { Change }
import ./key_paths
import ./value { KeyPath, Value }

pub data Step { path: KeyPath, change: Change }

pub fn steps_of(change: Change?) -> List<Step> {
  var steps = List<Step>()
  if change is some(found) { add_steps(edit steps, found, []) }
  steps
}

fn add_steps(edit steps: List<Step>, change: Change, path: [Text]) {
  if change is :inside(_, changes) and not changes.is_empty() {
    for key, inner in changes { add_steps(edit steps, inner, path + [key]) }
  } else {
    steps.push(Step { path, change })
  }
}

// Returns one line, which is safe to print whatever the keys and strings hold.
pub fn Step.describe(self) -> Text {
  path = key_paths.show(@path)
  printf.replace_control_chars(match @change {
    :set(value) => "set {path} to {summary(value)}"
    :remove => "remove {path}"
    :inside(_, _) => "add the dictionary {path}"
  })
}

fn summary(value: Value) -> Text {
  match value {
    :null => "null"
    :boolean(flag) => "{flag}"
    :integer(number) => "integer {number}"
    :real(bits) => "real {F64.from_bits(bits)}"
    :date(bits) => "date {date_text(F64.from_bits(bits))}"
    :string(text) => json.quote(text)
    :bytes(contents) => "data of {contents.size.with_noun("byte", "bytes")}"
    :uid(number) => "UID {number}"
    :array(items) => "array of {items.size.with_noun("item", "items")}"
    :dictionary(entries) => "dictionary of {entries.size.with_noun("key", "keys")}"
    :embedded(format, root) => "{summary(root)}, stored as {format.name}"
  }
}

const seconds_from_1970_to_2001 = 978_307_200.0

fn date_text(seconds: F64) -> Text {
  unix_ms = ((seconds + seconds_from_1970_to_2001) * 1000.0).round().to_int()
  if unix_ms is some(ms) and Moment.checked_from_ms(ms) is some(moment) { return "{moment}" }
  "{seconds} seconds from 2001"
}
