// The rules of NOTES.md, worked out slowly. This shares only its types with the program.
import ./changes { Change }
import ./steps { Step }
import ./value { KeyPath, Value }

// Stores every dictionary inline and every other embedded list as XML, so that `==` compares just
// contents and types.
pub fn plain(value: Value) -> Value {
  match value {
    :embedded(_, root) => {
      inner = plain(root)
      if inner is :dictionary(_) { inner } else { :embedded(:xml, inner) }
    }
    :array(items) => :array(items.map(item => plain(item)))
    :dictionary(entries) =>
      :dictionary(Map.of_pairs(entries.map((key, child) => (copy key, plain(child)))))
    else => value
  }
}

// Lists every value by its path. A dictionary is listed as an empty one, and its keys separately.
pub fn contents_by_path(value: Value) -> Map<KeyPath, Value> {
  var contents = Map<KeyPath, Value>()
  add_contents(edit contents, plain(value), [])
  contents
}

fn add_contents(edit contents: Map<KeyPath, Value>, value: Value, path: KeyPath) {
  if value is :dictionary(entries) {
    contents[path] = :dictionary(Map())
    for key, child in entries { add_contents(edit contents, child, path + [key]) }
  } else {
    contents[path] = value
  }
}

pub fn starts_with(path: [Text], start: [Text]) -> Bool { path.first_items(start.size) == start }

// The paths whose contents differ. A dictionary that's in both is never one of them.
fn differing_paths(first: Value, second: Value) -> List<KeyPath> {
  (had, has) = (contents_by_path(first), contents_by_path(second))
  Set.of(had.keys() + has.keys()).keys().filter(path => had.get(path) != has.get(path))
}

// The edits that were made between two snapshots.
pub fn edits(before: Value, after: Value) -> List<Step> {
  (had, has) = (contents_by_path(before), contents_by_path(after))
  differing = differing_paths(before, after)
  var steps = List<Step>()
  for path in differing {
    // What's inside a value that was removed or replaced goes with it.
    if differing.any(outer => outer != path and starts_with(path, outer) and had.has(outer)) {
      continue
    }

    if not has.has(path) {
      steps.push(Step { path, change: :remove })
    } else if had.has(path) or has[path] is not :dictionary(_) {
      steps.push(Step { path, change: :set(stored_value(after, path)) })
    } else if not differing.any(inner => inner != path and starts_with(inner, path)) {
      steps.push(Step { path, change: :inside([], Map()) })
    }
  }

  steps
}

// Returns the value at a path that exists, as it's stored.
pub fn stored_value(value: Value, path: [Text]) -> Value {
  key = path.first() else return value
  match value {
    :embedded(_, root) => stored_value(root, path)
    :dictionary(entries) => stored_value(entries[key], path[1..])
    else => panic("the path exists")
  }
}

pub fn is_left_out(path: [Text], idle: [Value], requested: [KeyPath]) -> Bool {
  if requested.any(request => starts_with(path, request)) { return false }
  for i in 1..idle.size {
    for churn in differing_paths(idle[i - 1], idle[i]) {
      if starts_with(path, churn) or starts_with(churn, path) { return true }
    }
  }

  false
}

// Each key of the pattern is plain, or is a lone star.
pub fn is_excluded_by(pattern: [Text], path: [Text]) -> Bool {
  if pattern.is_empty() { return true }
  not path.is_empty()
    and (pattern[0] == "*" or pattern[0] == path[0])
    and is_excluded_by(pattern[1..], path[1..])
}

pub fn steps_in(change: Change, path: KeyPath = []) -> List<Step> {
  if change is :inside(_, changes) and not changes.is_empty() {
    return changes.keys().flat_map(key => steps_in(changes[key], path + [key]))
  }

  [Step { path, change }]
}
