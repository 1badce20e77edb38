// Reads and writes property lists with Python's plistlib. plists.py answers the port.
import ./value { Format, Value }

// How deeply values can nest and still cross to or from Python. plists.py has the same number.
pub const max_levels = 256

// A binary file can refer to one value many times, so a few hundred bytes can stand for billions of
// values. Without such sharing, a file has fewer values than bytes. plists.py has these numbers
// too, and holds each list to them by itself.
pub const max_repeated_values = 1_000_000

// A value's size is this, plus the bytes of its string, its data or its keys.
pub const value_size = 100

// One property list as it's stored: any that are embedded in it are still bytes.
pub data Document { format: Format, root: Value }

// Why a list can't be read or written. Both sides hold it to the limits, and only this words them.
pub type Refusal = too_deep | too_large | other(Text)

pub fn Refusal.reason(self) -> Text {
  match self {
    :too_deep => "it's nested too deeply"
    :too_large => "its shared references expand to too many values"
    :other(reason) => reason
  }
}

pub port Plists {
  // Whatever this accepts, `may_be_list` has to let through.
  parse(contents: [u8]) readonly -> Document fails Refusal

  // XML can't hold every value, and plistlib may change one silently, so read the result back.
  write(document: Document) readonly -> List<u8> fails Refusal
}

// A quick test that keeps other data from `parse`, which is slow on XML such as an SVG with a tag
// of many megabytes. It has to be true of all that `parse` accepts. Otherwise such a list would be
// read as a file but be plain data when it's embedded, and would then be copied whole.
pub fn may_be_list(contents: [u8]) -> Bool {
  contents.starts_with("bplist")
    or contents.contains("<plist")
    or contents.contains("<\0p\0l\0i\0s\0t")  // This is UTF-16, in either byte order.
}
