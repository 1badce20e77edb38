// Turns a file's bytes into one tree of values, with its embedded property lists opened, and back.
import ./plists { Document, Plists, Refusal }
import ./value { Format, Value }

// Returns an `:embedded` value, or `:bytes` for a keyed archive. An archive's objects refer to each
// other by position, so it only makes sense as a whole.
pub fn decode(contents: [u8]) -> Value {
  var document = Plists.parse(contents)
  if is_archive(document.root) { return :bytes(contents) }

  open_embedded(edit document.root)
  :embedded(document.format, document.root)
}

fn is_archive(root: Value) -> Bool { root is :dictionary(entries) and entries.has("$archiver") }

fn open_embedded(edit value: Value) {
  match edit value {
    :array(items) => for edit item in items { open_embedded(edit item) }
    :dictionary(entries) => for _, edit child in entries { open_embedded(edit child) }
    :bytes(contents) => value = decode(contents) catch Refusal(_) { return }  // It's other data.
    else => {}
  }
}

// Returns the bytes of a property list. `original` is what they replace: each list in it that
// hasn't changed keeps its exact bytes, the outermost one included, and keys keep their order.
pub fn encode(format: Format, root: Value, original: [u8]?) -> List<u8> {
  // It would be read back as data, so the same recipe couldn't be applied to it again.
  if is_archive(root) {
    fail Refusal { reason: "the key $archiver would make it a keyed archive" }
  }

  previous: Document? = if original is some(contents) { try_parse(contents) } else { none }
  document = Document { format, root: close_embedded(root, previous?.root, 1) }
  if original is some(contents) and previous == document { return contents }

  write_exactly(document) catch Refusal(refusal) {
    if format is :binary { fail refusal }
    write_exactly(Document { ..document, format: :binary })
  }
}

pub fn is_property_list(contents: [u8]) -> Bool { try_parse(contents) is not none }

fn try_parse(contents: [u8]) -> Document? {
  Plists.parse(contents) catch Refusal(_) { none }
}

// Turns each embedded list back into bytes. `previous` is what was stored in the same place.
fn close_embedded(value: Value, previous: read Value?, level: Int) -> Value {
  if level > plists.max_levels { fail Refusal { reason: "it's nested too deeply" } }

  match value {
    :embedded(format, root) => {
      :bytes(encode(format, root, if previous is some(:bytes(contents)) { contents } else { none }))
    }
    :array(items) => :array(List.filled_by(items.size, at => {
      previous_item: read Value? = if previous is some(:array(had)) { had.get(at) } else { none }
      close_embedded(items[at], previous_item, level + 1)
    }))
    :dictionary(entries) => {
      var closed = Map<Text, Value>()
      if previous is some(:dictionary(had)) {
        for key, previous_child in had {
          child = entries.get(key) else continue
          closed[key] = close_embedded(child, previous_child, level + 1)
        }
      }

      for key, child in entries {
        if not closed.has(key) { closed[key] = close_embedded(child, none, level + 1) }
      }

      :dictionary(closed)
    }
    else => value
  }
}

// plistlib's XML silently drops a carriage return or a fraction of a second, so nothing that it
// writes is used until it has read back the same.
fn write_exactly(document: Document) -> List<u8> {
  contents = Plists.write(document)
  if Plists.parse(contents) != document {
    fail Refusal { reason: "writing it would change one of its values" }
  }

  contents
}
