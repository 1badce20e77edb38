// The values that a property list holds.

pub type Format = xml | binary

// `==` tells types apart, so true, 1 and 1.0 are three values, and it ignores the order of keys.
// Reals and dates are kept as the bits of an F64, so that NaN equals itself and -0.0 isn't 0.0.
pub type Value =
  | null
  | boolean(Bool)
  | integer(i128)
  | real(bits: u64)
  | date(bits: u64)  // The F64 counts seconds from the start of 2001, in UTC.
  | string(Text)
  | bytes(List<u8>)
  | uid(u64)
  | array(List<Value>)
  | dictionary(Map<Text, Value>)
  | embedded(format: Format, root: Value)  // A property list that's stored as bytes, or as a file.

// Code and claims both compare through this, since the prover can't match up two bare `==` of
// Values.
pub fn is_equal(a: read Value?, b: read Value?) -> Bool { a == b }

// The keys that lead to a value, through dictionaries and embedded lists alike.
pub type KeyPath = List<Text>

// Returns the entries of a dictionary, even if it's stored as bytes. Any other value, an array
// included, is only ever compared or copied whole.
pub fn entries_of(value: read Value?) -> read Map<Text, Value>? {
  match try value {
    :dictionary(entries) | :embedded(_, :dictionary(entries)) => entries
    else => none
  }
}

// Returns none unless the value is stored as bytes.
pub fn format_of(value: Value) -> Format? {
  if value is :embedded(format, _) { format } else { none }
}

pub fn child_of(value: read Value?, key: Str) -> read Value? { (try entries_of(value)).get(key) }

pub spec fn value_at(value: Value?, path: [Text]) -> Value? {
  claim if entries_of(value) is none and not path.is_empty() { result is none }

  if path.is_empty() { value } else { value_at(child_of(value, path[0]), path[1..]) }
}
