// Makes the changed copies of another machine's files.
import file_trees
import io
import system
import ./changes { Change, Conflict }
import ./documents
import ./failure { Failure }
import ./items
import ./key_paths
import ./plists { Refusal }
import ./recipes { Recipe }
import ./snapshots
import ./value { KeyPath, Value }

pub table Outcome | text: Str {
  changed         | "changed"
  created         | "created"
  unchanged       | "already as the recipe says"
  only_skipped    | "unchanged"
}

pub data FileCopy { name: Text, contents: List<u8>, outcome: Outcome }

// `skipped` has the items that the recipe has changes inside, but that the target lacks.
pub data Copied { files: List<FileCopy>, skipped: List<KeyPath> }

// Writes the copy of `target` at `out`, whole or not at all.
pub fn write(recipe: Recipe, target: Path, out: Path) -> Copied {
  snapshots.require_scope(target, recipe.scope)
  match recipe.scope {
    :file => copy_file(recipe.change, target, out)
    :folder => copy_folder(recipe.change, target, out)
  }
}

fn copy_file(change: Change?, target: Path, out: Path) -> Copied {
  (file, skipped) = changed_copy(change, io.read(target), "{target}")
  copied = file else panic("a file that exists has a copy")
  io.save_new_private(out, copied.contents)
  Copied { files: [copied], skipped }
}

// Only the files that the recipe names are copied, so the copy can be laid over a folder whose
// other files have moved on.
fn copy_folder(change: Change?, target: Path, out: Path) -> Copied {
  folder = io.Folder.open_to_read(target)
  var copies = List<FileCopy>(), skipped = List<KeyPath>()
  if change is some(found) {
    :inside([], files) = found
      else fail Failure { message: "a recipe for a folder has to list its files under \"inside\"" }

    for name, file_change in files {
      (file, skipped_in_file) = changed_copy(file_change, read_if_present(folder, name), name)
      if file is some(copied) { copies.push(copied) }
      for path in skipped_in_file { skipped.push([name] + path) }
    }
  }

  options = system.TreeOptions {
    max_total_bytes: copies.sum(copied => copied.contents.size),
    allow_control_chars: true,  // A snapshot's files can have any name.
  }

  file_trees.save_tree_with(out, options, tree => {
    for copied in copies {
      tree.add_file(copied.name, fill: add => add(copied.contents))
    }
  }) catch e {
    fail Failure { message: "{out}: {e}" }
  }

  Copied { files: copies, skipped }
}

fn read_if_present(folder: io.Folder, name: Str) -> List<u8>? {
  folder.read(name) catch io.Error { reason: :missing, .. } { none }
}

// Returns the copy and the skipped items. There's no copy of a missing file that isn't created.
fn changed_copy(change: read Change?, original: [u8]?, name: Str) -> (FileCopy?, List<KeyPath>) {
  current = original.map(contents => snapshots.decode(contents, name))
  wanted = change
    else return (original.map(contents => FileCopy { name, contents, outcome: :unchanged }), [])

  (changed, skipped) = (
    changes.apply(wanted, current),
    items.skipped(wanted, current),
  ) catch conflict {
    fail Failure { message: "{name}: {conflict_text(conflict)}" }
  }

  if current is none and changed is none { return (none, skipped) }
  contents = to_contents(changed, original, wanted) catch refusal {
    fail Failure { message: "{name}: its copy can't be written: {refusal.reason()}" }
  }

  outcome: Outcome = match original {
    none => :created
    some(had) if had != contents => :changed
    some(_) => if skipped.is_empty() { :unchanged } else { :only_skipped }
  }

  (FileCopy { name, contents, outcome }, skipped)
}

fn conflict_text(conflict: Conflict) -> Text {
  place = if conflict.path.is_empty() { "its top level" } else { key_paths.show(conflict.path) }
  "{place} {conflict.problem.text}"
}

fn to_contents(value: Value?, original: [u8]?, change: Change) -> List<u8> {
  match value {
    some(:embedded(format, root)) => documents.encode(format, root, original, change)
    some(:bytes(archive)) if documents.is_property_list(archive) => archive
    else => fail Refusal.other("the recipe doesn't leave it a property list")
  }
}
