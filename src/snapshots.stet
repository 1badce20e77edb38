// Reads the snapshots that a recipe is extracted from, which are all files or all folders.
import io
import ./documents
import ./failure { Failure }
import ./recipes { Scope }
import ./value { Value }

pub data Snapshots {
  scope: Scope,
  before: Value,
  after: Value,
  idle: List<Value>,
  warnings: List<Text>,
}

// In folders, the files in `needed` are read even if they have no changes.
pub fn read(before: Path, after: Path, idle: [Path], needed: [Text]) -> Snapshots {
  scope = scope_of(before)
  require_scope(after, scope)
  for path in idle { require_scope(path, scope) }

  match scope {
    :file => Snapshots {
      scope,
      before: read_file(before),
      after: read_file(after),
      idle: idle.map(path => read_file(path)),
      warnings: [],
    }
    :folder => read_folders(before, after, idle, needed)
  }
}

fn scope_of(path: Path) -> Scope {
  stat = io.stat(path) else fail io.error(path, :missing)
  if stat.kind is :folder { :folder } else { :file }
}

pub fn require_scope(path: Path, scope: Scope) {
  found = scope_of(path)
  if found != scope {
    fail Failure { message: "{path} is a {found.name}, but has to be a {scope.name}" }
  }
}

fn read_file(path: Path) -> Value { decode(io.read(path), "{path}") }

// `name` is the file's name, for the message if it's damaged.
pub fn decode(contents: [u8], name: Str) -> Value {
  documents.decode(contents) catch refusal {
    fail Failure { message: "{name} can't be read as a property list: {refusal.reason()}" }
  }
}

// Only the files that differ between BEFORE and AFTER or are needed get parsed, so the damaged ones
// that collect in a preferences folder don't get in the way.
fn read_folders(
  before_path: Path,
  after_path: Path,
  idle_paths: [Path],
  needed: [Text],
) -> Snapshots {
  var warnings = List<Text>()
  before = Listing.open(before_path, edit warnings)
  after = Listing.open(after_path, edit warnings)
  idle = idle_paths.map(path => Listing.open(path, edit warnings))

  var changed = List<Text>()
  for name in after.names {
    if before.lacks(name) {
      changed.push(name)
    } else if before.names.has(name) and before.folder.read(name) != after.folder.read(name) {
      changed.push(name)
      if not idle.is_empty() and not idle.any(listing => listing.names.has(name)) {
        warnings.push("{name} isn't in any idle snapshot, so none of its churn is left out")
      }
    }
  }

  for name in before.names {
    if after.lacks(name) {
      warnings.push("{name} is gone, but a recipe never deletes a file")
    }
  }

  // BEFORE has the same bytes for each of these, or a link hides it, so AFTER's stands for both.
  unchanged = Set.of(needed).keys().filter(name => after.names.has(name) and not changed.has(name))
  wanted = changed + unchanged
  var before_files = before.load(changed)
  after_files = after.load(wanted)
  for name in unchanged { before_files[name] = after_files[name] }

  Snapshots {
    scope: :folder,
    before: :dictionary(before_files),
    after: :dictionary(after_files),
    idle: idle.map(listing => Value.dictionary(listing.load(wanted))),
    warnings,
  }
}

// The property lists in a folder and below it, and the entries that might hide others.
type Listing { folder: io.Folder, names: Set<Text>, skipped: List<Text> }

fn Listing.open(path: Path, edit warnings: List<Text>) -> Listing {
  folder = io.Folder.open_to_read(path)
  var names = Set<Text>(), skipped = List<Text>()
  for entry in folder.walk(enter: _ => true) {
    // A link isn't followed, so whatever its name, it may be a folder of property lists.
    may_hold_lists = entry.name.ends_with(".plist") or entry.stat.kind is :link
    if not may_hold_lists or entry.stat.kind is :folder { continue }

    if entry.stat.kind is :file {
      names.add(entry.name)
    } else {
      skipped.push(entry.name)
      warnings.push("{folder.name_of(entry.name)} is skipped, since it isn't a regular file")
    }
  }

  Listing { folder, names, skipped }
}

// Is the file known not to be there? Nothing is known of one that's at or behind a skipped entry.
fn Listing.lacks(self, name: Str) -> Bool {
  not @names.has(name) and not @skipped.any(entry => name == entry or name.starts_with("{entry}/"))
}

// Returns those wanted files that the folder has.
fn Listing.load(self, wanted: [Text]) -> Map<Text, Value> {
  var files = Map<Text, Value>()
  for name in wanted {
    if @names.has(name) {
      files[name] = decode(@folder.read(name), @folder.name_of(name))
    }
  }

  files
}
