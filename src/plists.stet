// Reads and writes property lists with Python's plistlib. plists.py answers the port.
import ./value { Format, Value }

// How deeply values can nest and still cross to or from Python. plists.py has the same number.
pub const max_levels = 256

// One property list as it's stored: any that are embedded in it are still bytes.
pub data Document { format: Format, root: Value }
pub data Refusal { reason: Text }

pub port Plists {
  parse(contents: [u8]) readonly -> Document fails Refusal

  // XML can't hold every value, and plistlib may change one silently, so read the result back.
  write(document: Document) readonly -> List<u8> fails Refusal
}
