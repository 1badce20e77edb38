// The values that a property list holds.

pub type Format = xml | binary

// `==` tells types apart, so true, 1 and 1.0 are three values, and it ignores the order of keys.
// Reals and dates are kept as the bits of an F64, so that NaN equals itself and -0.0 isn't 0.0.
pub type Value =
  | null
  | boolean(Bool)
  | integer(i128)
  | real(bits: u64)
  | date(bits: u64)  // The F64 counts seconds from the start of 2001, in UTC.
  | string(Text)
  | bytes(List<u8>)
  | uid(u64)
  | array(List<Value>)
  | dictionary(Map<Text, Value>)
  | embedded(format: Format, root: Value)  // A property list that's stored as bytes, or as a file.

// The keys that lead to a value, through dictionaries and embedded lists alike.
pub type KeyPath = List<Text>

// The format of each embedded list around a value, the outermost first. An inline value has none.
pub type Layers = List<Format>

pub spec fn innermost(value: Value) -> Value {
  claim result is not :embedded(_, _)

  if value is :embedded(_, root) { innermost(root) } else { value }
}

pub spec fn wrapped(layers: [Format], value: Value) -> Value {
  claim identical(innermost(result), innermost(value))

  if layers.is_empty() { value } else { :embedded(layers[0], wrapped(layers[1..], value)) }
}

pub fn layers_of(value: Value) -> Layers {
  claim identical(wrapped(result, innermost(value)), value)

  if value is :embedded(format, root) { [format] + layers_of(root) } else { [] }
}

pub fn in_layers(layers: [Format], take value: Value) -> Value {
  claim identical(result, wrapped(layers, old value))

  if layers.is_empty() { value } else { :embedded(layers[0], in_layers(layers[1..], value)) }
}

fn without_layers(value: Value) -> read Value {
  claim identical(result, innermost(value))

  if value is :embedded(_, root) { without_layers(root) } else { value }
}

// Returns the entries of a dictionary, however many times it's encoded.
pub fn entries_of(value: read Value?) -> read Map<Text, Value>? {
  if without_layers(try value) is :dictionary(entries) { entries } else { none }
}

// Returns the items of an array, however many times it's encoded.
pub fn items_of(value: read Value?) -> read List<Value>? {
  if without_layers(try value) is :array(items) { items } else { none }
}

pub fn child_of(value: read Value?, key: Str) -> read Value? { (try entries_of(value)).get(key) }

pub spec fn value_at(value: Value?, path: [Text]) -> Value? {
  claim if entries_of(value) is none and not path.is_empty() { result is none }

  if path.is_empty() { value } else { value_at(child_of(value, path[0]), path[1..]) }
}

pub fn find(value: read Value?, path: [Text]) -> read Value? {
  claim identical(result, value_at(value, path))

  if path.is_empty() { value } else { find(try child_of(value, path[0]), path[1..]) }
}

// An item's name is the string at the path `key` inside it. With an empty path, that's the item.
pub spec fn name_at(item: Value?, key: [Text]) -> Text? {
  if value_at(item, key) is some(:string(name)) { name } else { none }
}

pub fn name_of(item: read Value?, key: [Text]) -> Str? {
  claim result == name_at(item, key)

  if find(item, key) is some(:string(name)) { name } else { none }
}

// A value that isn't an array has no items.
pub spec fn items_in(array: Value?) -> [Value] { items_of(array) else [] }

pub spec fn with_name(items: [Value], key: [Text], name: Text) -> [Value] {
  items.filter(item => name_at(item, key) == name)
}

pub spec fn item_named(array: Value?, key: [Text], name: Text) -> Value? {
  found = with_name(items_in(array), key, name)
  if found.is_empty() { none } else { found[0] }
}

// Do two values have the same contents and types? How a dictionary is stored doesn't count, at any
// depth, and nor does the format of an embedded list, or the order of keys.
pub spec fn same(a: Value?, b: Value?) -> Bool {
  if a is some(first) { matches(first, b) } else { b is none }
}

spec fn matches(first: Value, b: Value?) -> Bool {
  some(second) = b else return false
  match first {
    :dictionary(entries) => entries_of(b) is some(others)
      and (every key, child in entries { matches(child, others.get(key)) })
      and (every key, _ in others { entries.has(key) })
    :embedded(_, root) => if entries_of(root) is not none {
      matches(root, b)
    } else {
      entries_of(b) is none and second is :embedded(_, other) and matches(root, other)
    }
    :array(items) => second is :array(others)
      and items.size == others.size
      and every at in 0..items.size { matches(items[at], others[at]) }
    else => identical(first, second)
  }
}

// Snapshots are compared by this and never by `==`, which counts how each value is stored.
pub fn is_same(a: read Value?, b: read Value?) -> Bool {
  claim result == same(a, b)

  first = a else return b is none
  second = b else return false
  if entries_of(first) is some(entries) {
    proof matches_through_layers(first, b)
    others = entries_of(second) else return false
    for key, child in entries {
      if not is_same(child, others.get(key)) { return false }
    }

    return others.all((key, _) => entries.has(key))
  }

  if entries_of(second) is not none { return false }
  match first {
    :embedded(_, root) => second is :embedded(_, other) and is_same(root, other)
    :array(items) => {
      :array(others) = second else return false
      if items.size != others.size { return false }
      for at, item in items {
        if not is_same(item, others[at]) { return false }
      }

      true
    }
    else => first == second
  }
}

// **Encoding a dictionary or an array once more hides nothing in it.** The other claims find keys
// and items by these same functions.
pub proof fn layers_hide_nothing(format: Format, value: Value) {
  claim identical(entries_of(Value.embedded(format, value)), entries_of(value))
  claim identical(items_of(Value.embedded(format, value)), items_of(value))
  claim if value is :dictionary(entries) { identical(entries_of(value), entries) }
  claim if value is :array(items) { identical(items_of(value), items) }
}

proof fn matches_through_layers(first: Value, b: Value?) {
  claim if entries_of(first) is some(entries) {
    matches(first, b) == matches(:dictionary(entries), b)
  }

  if first is :embedded(_, root) { matches_through_layers(root, b) }
}

pub proof fn same_by_keys(a: Value?, b: Value?) {
  claim if entries_of(a) is not none and entries_of(b) is not none {
    same(a, b) == every key: Text { same(child_of(a, key), child_of(b, key)) }
  }

  if a is some(first) { matches_through_layers(first, b) }
}

pub proof fn same_everywhere(a: Value?, b: Value?, path: [Text]) {
  claim if same(a, b) { same(value_at(a, path), value_at(b, path)) }

  if a is some(first) { matches_through_layers(first, b) }
  if not path.is_empty() {
    same_everywhere(child_of(a, path[0]), child_of(b, path[0]), path[1..])
  }
}

pub proof fn same_as_itself(value: Value) {
  claim same(value, value)

  match value {
    :dictionary(entries) => prove every _, child in entries { same(child, child) } by {
      same_as_itself(child)
    }
    :array(items) => prove every item in items { same(item, item) } by { same_as_itself(item) }
    :embedded(_, root) => {
      same_as_itself(root)
      matches_through_layers(root, root)
    }
    else => {}
  }
}
