// The rules of NOTES.md, worked out slowly. This shares only its types with the program.
import ./value { Value }

// Stores every dictionary inline and every other embedded list as XML, so that `==` compares just
// contents and types.
pub fn plain(value: Value) -> Value {
  match value {
    :embedded(_, root) => if root is :dictionary(_) {
      plain(root)
    } else {
      :embedded(:xml, plain(root))
    }
    :array(items) => :array(items.map(item => plain(item)))
    :dictionary(entries) =>
      :dictionary(Map.of_pairs(entries.map((key, child) => (copy key, plain(child)))))
    else => value
  }
}
