// The recipe's file, which is a property list itself, so that each value in it carries its type.
import ./changes { Change }
import ./documents
import ./value { Format, Value }

const version_key = "prefcopy recipe"
const version = 1

pub type Scope = file | folder

// A folder counts as a dictionary, whose keys are the names of its files.
pub data Recipe { scope: Scope, change: Change? }

pub data BadRecipe { reason: Text }

pub fn Recipe.encode(self) -> List<u8> { documents.encode(:xml, to_value(self), none) }

pub fn decode(contents: [u8]) -> Recipe {
  decoded = documents.decode(contents) catch refusal { fail BadRecipe { reason: refusal.reason } }
  from_value(decoded)
}

fn to_value(recipe: Recipe) -> Value {
  var fields = Map<Text, Value>()
  fields[version_key] = :integer(version)
  fields["scope"] = :string(recipe.scope.name)
  if recipe.change is some(change) { fields["change"] = change_to_value(change) }
  :dictionary(fields)
}

fn change_to_value(change: Change) -> Value {
  var fields = Map<Text, Value>()
  match change {
    :set(value) => fields["set"] = value
    :remove => fields["remove"] = :boolean(true)
    :inside(format, changes) => {
      if format is some(chosen) { fields["stored as"] = :string(chosen.name) }

      var inside = Map<Text, Value>()
      for key, inner in changes { inside[key] = change_to_value(inner) }
      fields["inside"] = :dictionary(inside)
    }
  }

  :dictionary(fields)
}

fn from_value(value: Value) -> Recipe {
  :embedded(_, :dictionary(fields)) = value else fail BadRecipe { reason: "it isn't a dictionary" }
  if fields.get(version_key) != Value.integer(version) {
    fail BadRecipe { reason: "\"{version_key}\" isn't {version}" }
  }

  allow_only(fields, [version_key, "scope", "change"])
  scope = Scope.from_name(text_in(fields, "scope"))
    else fail BadRecipe { reason: "\"scope\" has to be file or folder" }

  change = fields.get("change") else return Recipe { scope, change: none }
  Recipe { scope, change: change_from_value(change) }
}

fn change_from_value(value: Value) -> Change {
  :dictionary(fields) = value else fail BadRecipe { reason: "a change isn't a dictionary" }
  if fields.get("set") is some(wanted) {
    allow_only(fields, ["set"])
    return :set(wanted)
  }

  if fields.get("remove") is some(:boolean(true)) {
    allow_only(fields, ["remove"])
    return :remove
  }

  some(:dictionary(inside)) = fields.get("inside") else fail BadRecipe {
    reason: "a change needs \"set\", a true \"remove\" or a dictionary \"inside\"",
  }

  allow_only(fields, ["inside", "stored as"])
  var changes = Map<Text, Change>()
  for key, inner in inside { changes[key] = change_from_value(inner) }
  if not fields.has("stored as") { return :inside(none, changes) }

  format = Format.from_name(text_in(fields, "stored as"))
    else fail BadRecipe { reason: "\"stored as\" has to be xml or binary" }

  :inside(format, changes)
}

// People edit recipes, and a key that was mistyped mustn't be skipped.
fn allow_only(fields: Map<Text, Value>, known: [Str]) {
  for key, _ in fields {
    if not known.has(key) { fail BadRecipe { reason: "\"{key}\" isn't expected here" } }
  }
}

fn text_in(fields: Map<Text, Value>, key: Str) -> Str {
  some(:string(text)) = fields.get(key) else fail BadRecipe { reason: "\"{key}\" needs a string" }
  text
}
