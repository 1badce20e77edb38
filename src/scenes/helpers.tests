// The helpers that several files in this folder use. Any other is at the top of its own file.
import server/scenarios { CommandResult, read_file_bytes, run_command, write_file }
import ../documents
import ../main { with_machine }
import ../samples { dictionary, tile, xml }
import ../value { Value }

pub const extract_command = "extract before after --idle idle1 --idle idle2"
pub const idle_and_before = "--idle idle1 --idle before"

// Writes the two snapshots, and extracts with no churn.
pub fn extract_between(before: Value, after: Value, options: Str) -> CommandResult {
  write_list("before", before)
  write_list("after", after)
  run_command("extract before after --idle before --idle before {options}")
}

pub fn refusal(message: Str) -> CommandResult {
  CommandResult { exit_code: 1, stderr: "prefcopy: {message}\n" }
}

pub fn only_warning(message: Str) -> CommandResult {
  CommandResult { stdout: "no changes to copy\n", stderr: "prefcopy: warning: {message}\n" }
}

pub fn contents_of(path: Str) -> List<u8> { read_file_bytes(path) else panic("{path} is missing") }

pub fn write_list(path: Str, root: Value) { write_file(path, documents.encode(:xml, root, none)) }

pub fn binary(root: Value) -> List<u8> { documents.encode(:binary, root, none) }

pub const pinned = "<key>pinned</key><true/>"
pub const only_pinned = xml("<dict>{pinned}</dict>")

pub fn dock(autohide: Bool, x: Int, extra: Str = "") -> List<u8> {
  xml("<dict><key>autohide</key><{autohide}/><key>x</key><integer>{x}</integer>{extra}</dict>")
}

// The window's x drifts by itself, and autohide is turned on between before and after.
pub fn with_files(scene: fn()) {
  with_machine(() => {
    write_file("idle1", dock(false, 1))
    write_file("idle2", dock(false, 2))
    write_file("before", dock(false, 3))
    write_file("after", dock(true, 4))
    write_file("target", dock(false, 70, pinned))
    scene()
  })
}

pub fn with_recipe(scene: fn()) {
  with_files(() => {
    expect run_command("{extract_command} --out recipe").exit_code == 0
    scene()
  })
}

// The same story in folders, where a file in a subfolder also appears between before and after.
pub fn with_folders(scene: fn()) {
  with_machine(() => {
    for (folder, x) in [("idle1", 1), ("idle2", 2), ("before", 3), ("after", 4), ("target", 70)] {
      write_file("{folder}/dock.plist", dock(folder == "after", x))
      write_file("{folder}/damaged.plist", "")
      write_file("{folder}/notes.txt", folder)
    }

    write_file("after/ByHost/saver.plist", only_pinned)
    scene()
  })
}

pub const by_id = "--items apps=tile:id"

pub fn apps(take tiles: List<Value>) -> Value { dictionary([("apps", :array(tiles))]) }

// A Dock tile, whose name is at tile:id. It has just those other values that are given.
pub fn app(name: Str, date: Int? = none, guid: Int? = none, badge: Value? = none) -> Value {
  var entries = List<(Text, Value)>(), in_tile = List<(Text, Value)>()
  if guid is some(number) { entries.push(("GUID", :integer(number))) }
  if date is some(number) { in_tile.push(("date", :integer(number))) }
  entries.push(("tile", tile(name, in_tile)))
  if badge is some(shown) { entries.push(("badge", shown)) }
  dictionary(entries)
}
