// Compares the arrays that --items names. Each one is turned into a dictionary of its items by
// name, so that its edits and its churn are found just as a dictionary's are.
import ./changes { Change, Place, is_through_items, step_at, touches }
import ./differences
import ./failure { Failure }
import ./items { index_by_name }
import ./key_paths
import ./snapshots { Snapshots }
import ./value {
  KeyPath, Value, entries_of, find, in_layers, is_same, items_of, layers_of, name_of,
}

// The array at `path` holds items whose names are at `key`.
pub data Naming { path: KeyPath, key: KeyPath }

// What has to be known of an array, beyond the changes to the dictionary that stands for it.
pub data NamedArray { key: KeyPath, new_items: Map<Text, Place> }
pub type NamedArrays = Map<KeyPath, NamedArray>

// In a folder, a path begins with its file's name. These files have to be read even if they haven't
// changed, so that each array can be found and checked. A path with no keys names no file.
pub fn files_of(namings: [Naming]) -> List<Text> {
  namings.flat_map(naming => copy naming.path.first_items(1))
}

// Replaces the arrays in every snapshot, and adds warnings for the edits that can't be copied.
pub fn to_dictionaries(edit snapshots: Snapshots, namings: [Naming]) -> NamedArrays {
  // This comes first, since a path could lead through an array once it has been replaced.
  for naming in namings {
    require_array(snapshots.before, snapshots.after, naming.path)
  }

  var arrays = Map<KeyPath, NamedArray>()
  for naming in namings {
    before = to_dictionary(edit snapshots.before, naming, "BEFORE")
    after = to_dictionary(edit snapshots.after, naming, "AFTER")
    for at, edit idle in snapshots.idle {
      _ = to_dictionary(edit idle, naming, "idle snapshot {at + 1}")
    }

    shown = key_paths.show(naming.path)
    if shared_names(before.names, after.names) != shared_names(after.names, before.names) {
      snapshots.warnings.push("the items of {shown} are in a new order, which isn't copied")
    }

    if not is_same(Value.array(before.unnamed), Value.array(after.unnamed)) {
      snapshots.warnings.push("the unnamed items of {shown} have changed, but are never copied")
    }

    arrays[naming.path] = NamedArray {
      key: naming.key,
      new_items: places(Set.of(before.names), after.names),
    }
  }

  arrays
}

fn require_array(before: Value, after: Value, path: [Text]) {
  for size in 0..path.size {
    way = path[..size]
    if items_of(find(before, way)) is not none or items_of(find(after, way)) is not none {
      fail refusal(path, "it leads through the array {key_paths.show(way)}")
    }

    // AFTER's dictionary would be set whole, and its array would replace the target's.
    if find(before, way) is some(found) and entries_of(found) is none {
      fail refusal(path, "{key_paths.show(way)} isn't a dictionary in BEFORE")
    }
  }

  if items_of(find(after, path)) is none { fail refusal(path, "AFTER has no array there") }
  if find(before, path) is some(found) and items_of(found) is none {
    fail refusal(path, "BEFORE has something other than an array there")
  }
}

fn refusal(path: [Text], reason: Str) -> Failure {
  Failure { message: "--items {key_paths.show(path)}: {reason}" }
}

// An array's names in their order, and its items that have none.
data Layout { names: List<Text> = [], unnamed: List<Value> = [] }

// A missing array stays missing, and has no items. `label` names the snapshot in a refusal.
fn to_dictionary(edit snapshot: Value, naming: Naming, label: Str) -> Layout {
  found = find(snapshot, naming.path) else return Layout {}
  items = items_of(found) else {
    // Only an idle snapshot gets here. Its value is wrapped, so that it can't pass for the items.
    put(edit snapshot, naming.path, :array([found]))
    return Layout {}
  }

  named = index_by_name(items, naming.key, _ => true) catch repeated {
    fail refusal(naming.path, "{label} has the name {key_paths.show([repeated.name])} twice")
  }

  layout = Layout {
    names: named.keys(),
    unnamed: items.filter(item => name_of(item, naming.key) is none),
  }

  put(edit snapshot, naming.path, in_layers(layers_of(found), :dictionary(named)))
  layout
}

// Replaces the value at a path that exists.
fn put(edit value: Value, path: [Text], take replacement: Value) {
  if path.is_empty() {
    value = replacement
    return
  }

  match edit value {
    :dictionary(entries) => put(edit entries[path[0]], path[1..], replacement)
    :embedded(_, root) => put(edit root, path, replacement)
    else => panic("the path exists")
  }
}

fn shared_names(names: [Text], others: [Text]) -> List<Text> {
  known = Set.of(others)
  names.filter(name => known.has(name))
}

// Says where each of AFTER's new items goes.
fn places(before: Set<Text>, after: [Text]) -> Map<Text, Place> {
  claim every name: Text {
    result.has(name) == (after.has(name) and not before.has(name))
  }

  front_size = after.find_where(name => before.has(name)) else 0
  var new_items = Map<Text, Place>()
  for at, name in after {
    if not before.has(name) {
      new_items[name] = if at < front_size { :front } else { :end }
    }
  }

  new_items
}

// The path of the name of the item at `path`, or just `path` if it isn't an item's.
pub spec fn name_path_spec(arrays: NamedArrays, path: [Text]) -> [Text] {
  if not path.is_empty() and arrays.get(path[..path.size - 1]) is some(array) {
    path + array.key
  } else {
    path
  }
}

pub fn name_path(arrays: NamedArrays, path: [Text]) -> KeyPath {
  claim result == name_path_spec(arrays, path)

  if path.is_empty() { return [] }
  array = arrays.get(path[..path.size - 1]) else return path
  path + array.key
}

pub spec fn is_new_item(arrays: NamedArrays, path: [Text]) -> Bool {
  opaque
  any at, array in arrays {
    any name, _ in array.new_items { path == at + [name] }
  }
}

pub spec fn is_in_array(arrays: NamedArrays, path: [Text]) -> Bool {
  opaque
  any at, _ in arrays { at.is_prefix_of(path) }
}

// Does `converted` have the steps of `change` at `path`, except that a new item's is an add?
pub spec fn corresponds(
  converted: Change?,
  change: Change?,
  at: [Text],
  path: [Text],
  arrays: NamedArrays,
) -> Bool {
  (if converted is some(found) and touches(found, path) {
    change is some(had) and touches(had, path)
  })
    and (is_new_item(arrays, at + path)
      or identical(step_at(converted, path), step_at(change, path))
      or (is_in_array(arrays, at + path)
        and step_at(converted, path) is none
        and step_at(change, path) is some(:inside(_, _))))
    and (if is_through_items(converted, path) {
      is_through_items(change, path) or is_in_array(arrays, at + path)
    })
}

// Finds the change between two snapshots whose arrays have been turned into dictionaries.
pub fn between(before: Value, after: Value, arrays: NamedArrays) -> Change? {
  claim every path: [Text] {
    corresponds(result, differences.between(before, after), [], path, arrays)
  }

  itemized(try differences.between(before, after), [], arrays)
}

// Turns the changes to each dictionary that stands for an array into changes to its items. `at` is
// the path that `change` applies to.
fn itemized(change: Change, at: [Text], arrays: NamedArrays) -> Change {
  claim every path: [Text] { corresponds(result, change, at, path, arrays) }

  proof maps_go_by_entries()
  :inside(layers, changes) = change else return change
  var converted = Map<Text, Change>()
  if arrays.get(at) is some(array) {
    for name, inner in changes {
      invariant every done: Text {
        converted.has(done) == (changes.has(done) and not _rest.has(done))
      }

      invariant every done, found in converted {
        every path: [Text] {
          (not touches(found, path) or touches(changes[done], path))
            and ((path.is_empty() and array.new_items.has(done))
              or identical(step_at(found, path), step_at(changes[done], path)))
        }
      }

      converted[name] = item_change(inner, array.new_items.get(name))
    }

    prove every path: [Text] { is_in_array(arrays, at + path) }
    prove every name, _ in array.new_items { is_new_item(arrays, at + [name]) }
    return :items(layers, array.key, converted)
  }

  for key, inner in changes {
    invariant every done: Text {
      converted.has(done) == (changes.has(done) and not _rest.has(done))
    }

    invariant every done, found in converted {
      every path: [Text] {
        corresponds(found, changes.get(done), at + [done], path, arrays)
      }
    }

    converted[key] = itemized(inner, at + [key], arrays)
  }

  prove every path: [Text] {
    path.is_empty() or identical(at + [path[0]] + path[1..], at + path)
  }

  prove every path: [Text] {
    path.is_empty()
      or corresponds(
        converted.get(path[0]),
        changes.get(path[0]),
        at + [path[0]],
        path[1..],
        arrays,
      )
  }

  prove converted.is_empty() == changes.is_empty()
  :inside(layers, converted)
}

// `place` is none unless the item is new. A new item that's set whole is its own name.
fn item_change(change: Change, place: read Place?) -> Change {
  chosen = place else return change
  match change {
    :inside(layers, changes) => :add(chosen, layers, changes)
    :set(_) => :add(chosen, [], Map())
    else => change
  }
}
