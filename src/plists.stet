// Reads and writes property lists with Python's plistlib. plists.py answers the port.
import ./value { Format, Value }

pub data Document { format: Format, root: Value }
pub data Refusal { reason: Text }

pub port Plists {
  parse(contents: [u8]) readonly -> Document fails Refusal

  // XML can't hold every value, and plistlib may change one silently, so read the result back.
  write(document: Document) readonly -> List<u8> fails Refusal
}
