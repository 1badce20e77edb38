// The recipe's file, which is a property list itself, so that each value in it carries its type.
import ./changes { Change, Place }
import ./documents
import ./plists { Refusal }
import ./value { Format, KeyPath, Layers, Value }

const version_key = "prefcopy recipe"
const version = 1

pub type Scope = file | folder

// A folder counts as a dictionary, whose keys are the names of its files.
pub data Recipe { scope: Scope, change: Change? }

pub data BadRecipe { reason: Text }

pub fn Recipe.encode(self) -> List<u8> { documents.encode(:xml, to_value(self), none) }

pub fn decode(contents: [u8]) -> Recipe {
  decoded = documents.decode(contents) catch refusal { fail BadRecipe { reason: refusal.reason() } }
  from_value(decoded)
}

fn to_value(recipe: Recipe) -> Value {
  var fields = Map<Text, Value>()
  fields[version_key] = :integer(version)
  fields["scope"] = :string(recipe.scope.name)
  if recipe.change is some(change) { fields["change"] = change_to_value(change) }
  :dictionary(fields)
}

fn change_to_value(change: Change) -> Value {
  var fields = Map<Text, Value>()
  put_change(edit fields, change)
  :dictionary(fields)
}

fn put_change(edit fields: Map<Text, Value>, change: Change) {
  match change {
    :set(value) => fields["set"] = value
    :remove => fields["remove"] = :boolean(true)
    :inside(layers, changes) => {
      put_layers(edit fields, layers)
      fields["inside"] = changes_to_value(changes)
    }
    :items(layers, key, changes) => {
      put_layers(edit fields, layers)
      fields["named by"] = :array(key.map(part => Value.string(part)))

      // Their order matters, so they aren't in a dictionary, whose keys an editor may sort.
      fields["items"] = :array(changes.map((name, inner) => item_to_value(name, inner)))
    }
    :add(place, layers, changes) => {
      fields["add"] = :string(place.name)
      put_layers(edit fields, layers)
      if not changes.is_empty() { fields["inside"] = changes_to_value(changes) }
    }
  }
}

fn put_layers(edit fields: Map<Text, Value>, layers: Layers) {
  match layers {
    [] => {}
    [only] => fields["stored as"] = :string(only.name)
    else => fields["stored as"] = :array(layers.map(layer => Value.string(layer.name)))
  }
}

fn changes_to_value(changes: Map<Text, Change>) -> Value {
  var inside = Map<Text, Value>()
  for key, inner in changes { inside[key] = change_to_value(inner) }
  :dictionary(inside)
}

fn item_to_value(name: Str, change: Change) -> Value {
  var fields = Map<Text, Value>()
  fields["name"] = :string(name)
  put_change(edit fields, change)
  :dictionary(fields)
}

fn from_value(value: Value) -> Recipe {
  :embedded(_, :dictionary(fields)) = value else fail BadRecipe { reason: "it isn't a dictionary" }
  if fields.get(version_key) != Value.integer(version) {
    fail BadRecipe { reason: "\"{version_key}\" isn't {version}" }
  }

  allow_only(fields, [version_key, "scope", "change"])
  scope = Scope.from_name(text_in(fields, "scope"))
    else fail BadRecipe { reason: "\"scope\" has to be file or folder" }

  change = change_from_value(fields.get("change") else return Recipe { scope, change: none })
  if layer_depth(change) > documents.max_total_levels {
    fail BadRecipe { reason: Refusal.too_deep.reason() }
  }

  Recipe { scope, change }
}

// The most layers that a change can create around one value.
fn layer_depth(change: Change) -> Int {
  match change {
    :inside(layers, changes) | :items(layers, _, changes) | :add(_, layers, changes) =>
      layers.size + (changes.map((_, inner) => layer_depth(inner)).max() else 0)
    :set(_) | :remove => 0
  }
}

fn change_from_value(value: Value) -> Change {
  :dictionary(fields) = value else fail BadRecipe { reason: "a change isn't a dictionary" }
  if fields.get("set") is some(wanted) {
    allow_only(fields, ["set"])
    return :set(wanted)
  }

  if fields.get("remove") is some(:boolean(true)) {
    allow_only(fields, ["remove"])
    return :remove
  }

  if fields.get("items") is some(:array(items)) {
    allow_only(fields, ["items", "named by", "stored as"])
    return :items(layers_in(fields), name_key_in(fields), items_from_values(items))
  }

  changes = inner_changes_in(fields)
  allow_only(fields, ["inside", "stored as"])
  :inside(layers_in(fields), changes)
}

fn inner_changes_in(fields: Map<Text, Value>) -> Map<Text, Change> {
  some(:dictionary(inside)) = fields.get("inside") else fail BadRecipe {
    reason: "a change needs \"set\", a true \"remove\" or a dictionary \"inside\"",
  }

  var changes = Map<Text, Change>()
  for key, inner in inside { changes[key] = change_from_value(inner) }
  changes
}

fn items_from_values(items: [Value]) -> Map<Text, Change> {
  var changes = Map<Text, Change>()
  for item in items {
    :dictionary(fields) = item else fail BadRecipe { reason: "an item isn't a dictionary" }
    name = text_in(fields, "name")
    if changes.has(name) {
      fail BadRecipe { reason: "the item \"{name}\" is listed twice" }
    }

    changes[name] = item_change_in(fields.filter((key, _) => key != "name"))
  }

  changes
}

fn item_change_in(take fields: Map<Text, Value>) -> Change {
  if not fields.has("add") { return change_from_value(:dictionary(fields)) }

  allow_only(fields, ["add", "inside", "stored as"])
  place = Place.from_name(text_in(fields, "add"))
    else fail BadRecipe { reason: "\"add\" has to be front or end" }

  :add(
    place,
    layers_in(fields),
    if fields.has("inside") { inner_changes_in(fields) } else { Map() },
  )
}

fn name_key_in(fields: Map<Text, Value>) -> KeyPath {
  problem = BadRecipe { reason: "\"named by\" needs an array of strings" }
  some(:array(parts)) = fields.get("named by") else fail problem
  var key = List<Text>()
  for part in parts {
    :string(text) = part else fail problem
    key.push(text)
  }

  key
}

fn layers_in(fields: Map<Text, Value>) -> Layers {
  stored_as = fields.get("stored as") else return []
  if stored_as is :array(names) {
    names.map(name => format_named(name))
  } else {
    [format_named(stored_as)]
  }
}

fn format_named(name: Value) -> Format {
  if name is :string(text) and Format.from_name(text) is some(format) { return format }
  fail BadRecipe { reason: "\"stored as\" has to be xml or binary" }
}

// People edit recipes, and a key that was mistyped mustn't be skipped.
fn allow_only(fields: Map<Text, Value>, known: [Str]) {
  for key, _ in fields {
    if not known.has(key) { fail BadRecipe { reason: "\"{key}\" isn't expected here" } }
  }
}

fn text_in(fields: Map<Text, Value>, key: Str) -> Str {
  some(:string(text)) = fields.get(key) else fail BadRecipe { reason: "\"{key}\" needs a string" }
  text
}
