// Reads the snapshots that a recipe is extracted from.
import io
import ./documents
import ./failure { Failure }
import ./value { Value }

pub data Snapshots { before: Value, after: Value, idle: List<Value> }

pub fn read_files(before: Path, after: Path, idle: [Path]) -> Snapshots {
  Snapshots {
    before: read_file(before),
    after: read_file(after),
    idle: idle.map(path => read_file(path)),
  }
}

fn read_file(path: Path) -> Value { decode(io.read(path), "{path}") }

// `name` is the file's name, for the message if it's damaged.
pub fn decode(contents: [u8], name: Str) -> Value {
  documents.decode(contents) catch refusal {
    fail Failure { message: "{name} can't be read as a property list: {refusal.reason}" }
  }
}
