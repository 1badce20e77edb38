// Makes the changed copies of another machine's files.
import file_trees
import io
import system
import ./changes { Change, Conflict }
import ./documents
import ./failure { Failure }
import ./key_paths
import ./plists { Refusal }
import ./recipes { Recipe }
import ./snapshots
import ./value { Value }

pub table Outcome | text: Str {
  changed         | "changed"
  created         | "created"
  unchanged       | "already as the recipe says"
}

pub data FileCopy { name: Text, contents: List<u8>, outcome: Outcome }

// Writes the copy of `target` at `out`, whole or not at all, and returns the files that it has.
pub fn write(recipe: Recipe, target: Path, out: Path) -> List<FileCopy> {
  snapshots.require_scope(target, recipe.scope)
  match recipe.scope {
    :file => [copy_file(recipe.change, target, out)]
    :folder => copy_folder(recipe.change, target, out)
  }
}

fn copy_file(change: Change?, target: Path, out: Path) -> FileCopy {
  name = "{target}"
  copied = changed_copy(change, io.read(target), name) else panic("a file that exists has a copy")
  io.save_new_private(out, copied.contents)
  copied
}

// Only the files that the recipe names are copied, so the copy can be laid over a folder whose
// other files have moved on.
fn copy_folder(change: Change?, target: Path, out: Path) -> List<FileCopy> {
  folder = io.Folder.open_to_read(target)
  var copies = List<FileCopy>()
  if change is some(found) {
    :inside(none, files) = found
      else fail Failure { message: "a recipe for a folder has to list its files under \"inside\"" }

    for name, file_change in files {
      if changed_copy(file_change, read_if_present(folder, name), name) is some(copied) {
        copies.push(copied)
      }
    }
  }

  options = system.TreeOptions {
    max_total_bytes: copies.sum(copied => copied.contents.size),
    allow_control_chars: true,  // A snapshot's files can have any name.
  }

  file_trees.save_tree_with(out, options, tree => {
    for copied in copies {
      tree.add_file(copied.name, fill: add => add(copied.contents))
    }
  }) catch e {
    fail Failure { message: "{out}: {e}" }
  }

  copies
}

fn read_if_present(folder: io.Folder, name: Str) -> List<u8>? {
  folder.read(name) catch io.Error { reason: :missing, .. } { none }
}

// Returns none if the file is missing and the change doesn't create it.
fn changed_copy(change: read Change?, original: [u8]?, name: Str) -> FileCopy? {
  current = original.map(contents => snapshots.decode(contents, name))
  wanted = change else return FileCopy { name, contents: try original, outcome: :unchanged }
  changed = changes.apply(wanted, current) catch conflict {
    fail Failure { message: "{name}: {conflict_text(conflict)}" }
  }

  if current is none and changed is none { return none }
  contents = to_contents(changed, original) catch refusal {
    fail Failure { message: "{name}: its copy can't be written: {refusal.reason}" }
  }

  outcome: Outcome = match original {
    none => :created
    some(had) => if had == contents { :unchanged } else { :changed }
  }

  FileCopy { name, contents, outcome }
}

fn conflict_text(conflict: Conflict) -> Text {
  place = if conflict.path.is_empty() { "its top level" } else { key_paths.show(conflict.path) }
  "{place} {conflict.problem.text}"
}

fn to_contents(value: Value?, original: [u8]?) -> List<u8> {
  match value {
    some(:embedded(format, root)) => documents.encode(format, root, original)
    some(:bytes(archive)) if documents.is_property_list(archive) => archive
    else => fail Refusal { reason: "the recipe doesn't leave it a property list" }
  }
}
