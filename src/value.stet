// The values that a property list holds.

pub type Format = xml | binary

// `==` tells types apart, so true, 1 and 1.0 are three values, and it ignores the order of keys.
// Reals and dates are kept as the bits of an F64, so that NaN equals itself and -0.0 isn't 0.0.
pub type Value =
  | null
  | boolean(Bool)
  | integer(i128)
  | real(bits: u64)
  | date(bits: u64)  // The F64 counts seconds from the start of 2001, in UTC.
  | string(Text)
  | bytes(List<u8>)
  | uid(u64)
  | array(List<Value>)
  | dictionary(Map<Text, Value>)
  | embedded(format: Format, root: Value)  // A property list that's stored as bytes, or as a file.
