// Makes the changed copies of another machine's files.
import io
import ./changes { Change, Conflict }
import ./documents
import ./failure { Failure }
import ./key_paths
import ./plists { Refusal }
import ./snapshots
import ./value { Value }

pub table Outcome | text: Str {
  changed         | "changed"
  unchanged       | "already as the recipe says"
}

pub data FileCopy { name: Text, contents: List<u8>, outcome: Outcome }

pub fn copy_file(change: Change?, target: Path, out: Path) -> FileCopy {
  name = "{target}"
  original = io.read(target)
  current = snapshots.decode(original, name)
  contents = if change is some(wanted) {
    changed_contents(wanted, current, original, name)
  } else {
    original
  }

  io.save_new_private(out, contents)
  FileCopy { name, outcome: if contents == original { :unchanged } else { :changed }, contents }
}

fn changed_contents(change: Change, current: Value, original: [u8], name: Str) -> List<u8> {
  to_contents(changes.apply(change, current), original) catch e {
    reason = match e {
      Conflict(conflict) => conflict_text(conflict)
      Refusal(refusal) => "its copy can't be written: {refusal.reason}"
    }

    fail Failure { message: "{name}: {reason}" }
  }
}

fn conflict_text(conflict: Conflict) -> Text {
  place = if conflict.path.is_empty() { "its top level" } else { key_paths.show(conflict.path) }
  "{place} isn't a dictionary, but the recipe has changes inside it"
}

fn to_contents(value: Value?, original: [u8]?) -> List<u8> {
  match value {
    some(:embedded(format, root)) => documents.encode(format, root, original)
    some(:bytes(archive)) if documents.is_property_list(archive) => archive
    else => fail Refusal { reason: "the recipe doesn't leave it a property list" }
  }
}
