// The rules of NOTES.md, worked out slowly. This shares only its types with the program.
import ./value { KeyPath, Value }

// Stores every dictionary inline and every other embedded list as XML, so that `==` compares just
// contents and types.
pub fn plain(value: Value) -> Value {
  match value {
    :embedded(_, root) => if root is :dictionary(_) {
      plain(root)
    } else {
      :embedded(:xml, plain(root))
    }
    :array(items) => :array(items.map(item => plain(item)))
    :dictionary(entries) =>
      :dictionary(Map.of_pairs(entries.map((key, child) => (copy key, plain(child)))))
    else => value
  }
}

// Lists every value by its path. A dictionary is listed as an empty one, and its keys separately.
pub fn contents_by_path(value: Value) -> Map<KeyPath, Value> {
  var contents = Map<KeyPath, Value>()
  add_contents(edit contents, plain(value), [])
  contents
}

fn add_contents(edit contents: Map<KeyPath, Value>, value: Value, path: KeyPath) {
  if value is :dictionary(entries) {
    contents[path] = :dictionary(Map())
    for key, child in entries { add_contents(edit contents, child, path + [key]) }
  } else {
    contents[path] = value
  }
}
