// Turns a file's bytes into one tree of values, with its embedded property lists opened, and back.
import ./changes { Change, change_of }
import ./plists { Document, Plists, Refusal, may_be_list }
import ./value { Format, Value, name_of }

// How deeply a file's values can nest, through all of its embedded lists.
pub const max_total_levels = 1024

// Returns an `:embedded` value, or `:bytes` for a keyed archive. An archive's objects refer to each
// other by position, so it only makes sense as a whole.
pub fn decode(contents: [u8]) -> Value { open_file(contents, Plists.parse(contents)) }

fn open_file(contents: [u8], take document: Document) -> Value {
  var room = plists.value_size * (contents.size + plists.max_repeated_values)
  open_list(contents, document, edit room) catch TooDeep(_) { fail Refusal.too_deep }
}

// `room` is the size that the file's values may still take up, in this list and all its others.
fn open_list(contents: [u8], take document: Document, edit room: Int) -> Value {
  room -= size_of(document.root)
  if room < 0 { fail Refusal.too_large }

  if is_archive(document.root) { return :bytes(contents) }

  open_embedded(edit document.root, edit room)
  :embedded(document.format, document.root)
}

fn size_of(value: Value) -> Int {
  plists.value_size + match value {
    :string(text) => text.size
    :bytes(contents) => contents.size
    :array(items) => items.sum(item => size_of(item))
    :dictionary(entries) => entries.map((key, child) => key.size + size_of(child)).sum()
    else => 0
  }
}

fn is_archive(root: Value) -> Bool { root is :dictionary(entries) and entries.has("$archiver") }

fn open_embedded(edit value: Value, edit room: Int) {
  max_depth max_total_levels

  match edit value {
    :array(items) => for edit item in items { open_embedded(edit item, edit room) }
    :dictionary(entries) => for _, edit child in entries { open_embedded(edit child, edit room) }
    :bytes(contents) => {
      document = try_parse(contents) else return  // It's other data.
      value = open_list(contents, document, edit room)
    }
    else => {}
  }
}

// Returns the bytes of a property list. `original` is what they replace: each list in it that
// hasn't changed keeps its exact bytes, the outermost one included, and keys keep their order.
// `change` is what was applied to it, which says how to recognize an array's items that have moved.
pub fn encode(
  format: Format,
  root: Value,
  original: [u8]?,
  change: read Change? = none,
) -> List<u8> {
  (contents, document) = encode_list(format, root, original, change)
  _ = open_file(contents, document)  // Its lists may be within the limits singly, and not together.
  contents
}

// Returns the bytes, and what they read back as.
fn encode_list(
  format: Format,
  root: Value,
  original: [u8]?,
  change: read Change?,
) -> (List<u8>, Document) {
  // It would be read back as data, so the same recipe couldn't be applied to it again.
  if is_archive(root) {
    fail Refusal.other("the key $archiver would make it a keyed archive")
  }

  previous: Document? = if original is some(contents) { try_parse(contents) } else { none }
  document = Document { format, root: close_embedded(root, previous?.root, change, 1) }
  if original is some(contents) and previous == document { return (contents, document) }

  write_exactly(document) catch Refusal(refusal) {
    if format is :binary { fail refusal }
    write_exactly(Document { ..document, format: :binary })
  }
}

pub fn is_property_list(contents: [u8]) -> Bool { try_parse(contents) is not none }

fn try_parse(contents: [u8]) -> Document? {
  if not may_be_list(contents) { return none }
  Plists.parse(contents) catch Refusal(_) { none }
}

// Turns each embedded list back into bytes. `previous` is what was stored in the same place.
fn close_embedded(value: Value, previous: read Value?, change: read Change?, level: Int) -> Value {
  if level > plists.max_levels { fail Refusal.too_deep }

  match value {
    :embedded(format, root) => {
      original: [u8]? = if previous is some(:bytes(contents)) { contents } else { none }
      :bytes(encode_list(format, root, original, change).0)
    }
    :array(items) => {
      had: [Value] = if previous is some(:array(stored)) { stored } else { [] }
      if change is some(:items(_, key, _)) {
        return :array(close_items(items, had, key, change, level + 1))
      }

      :array(
        List.filled_by(items.size, at => close_embedded(items[at], had.get(at), none, level + 1))
      )
    }
    :dictionary(entries) => {
      var closed = Map<Text, Value>()
      if previous is some(:dictionary(had)) {
        for key, previous_child in had {
          child = entries.get(key) else continue
          closed[key] = close_embedded(child, previous_child, change_of(change, key), level + 1)
        }
      }

      for key, child in entries {
        if not closed.has(key) { closed[key] = close_embedded(child, none, none, level + 1) }
      }

      :dictionary(closed)
    }
    else => value
  }
}

// Pairs each item with the one in `had` that has its name. Those that share a name, or have none,
// are still in their old order.
fn close_items(
  items: [Value],
  had: [Value],
  key: [Text],
  change: read Change?,
  level: Int,
) -> List<Value> {
  var unpaired = Map<Text?, List<Int>>()
  for at, stored in reverse had {
    unpaired.get_or_insert(stored_name(stored, key), []).push(at)
  }

  items.map(item => {
    name: Text? = name_of(item, key)
    at = unpaired.get_or_insert(name, []).pop() else return close_embedded(item, none, none, level)
    close_embedded(
      item,
      had[at],
      if name is some(known) { change_of(change, known) } else { none },
      level,
    )
  })
}

// Returns the name that an item has once its embedded lists are opened.
fn stored_name(stored: Value, key: [Text]) -> Text? {
  if key.is_empty() { return name_of(stored, key) }
  match stored {
    :dictionary(entries) => stored_name(try entries.get(key[0]), key[1..])
    :bytes(contents) => {
      root = (try try_parse(contents)).root
      if is_archive(root) { none } else { stored_name(root, key) }
    }
    else => none
  }
}

// plistlib's XML silently drops a carriage return or a fraction of a second, so nothing that it
// writes is used until it has read back the same.
fn write_exactly(take document: Document) -> (List<u8>, Document) {
  contents = Plists.write(document)
  if Plists.parse(contents) != document {
    fail Refusal.other("writing it would change one of its values")
  }

  (contents, document)
}
