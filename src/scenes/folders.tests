// Snapshots, targets and copies that are folders.
import file_details
import server/scenarios {
  CommandResult, check_all_or_nothing, check_concurrent, read_file, run_command, write_file,
}
import ../changes { Change }
import ../documents
import ../main { with_machine }
import ../recipes { Recipe }
import ../samples { inside, xml }
import ./helpers { contents_of, dock, extract_command, only_pinned, refusal, with_folders }

const folder_changes = "set dock.plist:autohide to true\nset ByHost/saver.plist:pinned to true\n"

fn with_folder_recipe(scene: fn()) {
  with_folders(() => {
    expect run_command("{extract_command} --out recipe").exit_code == 0
    scene()
  })
}

fn write_folder_recipe(name: Str, change: Change) {
  write_file("recipe", Recipe { scope: :folder, change: inside([(name, change)]) }.encode())
}

// What a snapshot has at sub/a.plist.
table Presence  | is_hidden: Bool | is_absent: Bool {
  file          | false           | false
  missing       | false           | true
  folder        | false           | true
  link          | true            | false
  linked_folder | true            | false
}

// Returns the warning that the snapshot should get.
fn lay_out(snapshot: Path, presence: Presence, contents: [u8]) -> Text {
  write_file("{snapshot}/sub-notes.txt", "")
  skipped = match presence {
    :link => "{snapshot}/sub/a.plist"
    :linked_folder => "{snapshot}/sub"
    else => ""
  }

  match presence {
    :file => write_file("{snapshot}/sub/a.plist", contents)
    :missing => {}
    :folder => write_file("{snapshot}/sub/a.plist/notes.txt", "")
    :link => {
      write_file("{snapshot}/sub/real", contents)
      file_details.make_symlink("real", "{snapshot}/sub/a.plist")
    }
    :linked_folder => {
      write_file("elsewhere/a.plist", contents)
      file_details.make_symlink("../elsewhere", "{snapshot}/sub")
    }
  }

  if skipped.is_empty() { return "" }
  "prefcopy: warning: {skipped} is skipped, since it isn't a regular file\n"
}

test "changes are found in every property list of a folder" with scenarios {
  with_folders(() => {
    expect run_command(extract_command)
      == CommandResult { stdout: "{folder_changes}left out: set dock.plist:x to integer 4\n" }
    expect run_command("{extract_command} --include dock.plist:x").stdout
      .contains("\nset dock.plist:x to integer 4\n")
  })
}

test "a file that came or went while idle is churn" with scenarios {
  with_folders(() => {
    write_file("idle1/ByHost/saver.plist", only_pinned)
    expect run_command(extract_command).stdout.contains("left out: set ByHost/saver.plist:pinned")
  })
}

test "a new key in a file that came while idle is churn, until the file is requested"
    with scenarios {
  with_folders(() => {
    write_file("idle2/ByHost/saver.plist", xml("<dict/>"))
    expect run_command(extract_command).stdout.contains("left out: set ByHost/saver.plist:pinned")
    expect run_command("{extract_command} --include ByHost/saver.plist").stdout
      .starts_with(folder_changes)
  })
}

test "a deleted file and a file with no idle snapshots get warnings" with scenarios {
  with_folders(() => {
    write_file("before/gone.plist", only_pinned)
    write_file("before/ByHost/saver.plist", xml("<dict/>"))
    expect run_command(extract_command).stderr
      == "prefcopy: warning: ByHost/saver.plist isn't in any idle snapshot, so none of its churn is left out\n"
        + "prefcopy: warning: gone.plist is gone, but a recipe never deletes a file\n"
  })
}

test "a file that's a link in BEFORE isn't taken for a new one" with scenarios {
  with_folders(() => {
    write_file("before/ByHost/real.plist", only_pinned)
    write_file("after/ByHost/real.plist", only_pinned)
    file_details.make_symlink("real.plist", "before/ByHost/saver.plist")
    expect run_command(extract_command).stdout
      == "set dock.plist:autohide to true\nleft out: set dock.plist:x to integer 4\n"
  })
}

test "a file counts as new or gone only if the other snapshot really lacks it" with scenarios {
  (before, after) = (each(Presence.all), each(Presence.all))
  with_machine(() => {
    var warnings = lay_out("before", before, dock(false, 1))
    warnings.add(lay_out("after", after, dock(true, 1)))
    if before is :file and after.is_absent {
      warnings.add("prefcopy: warning: sub/a.plist is gone, but a recipe never deletes a file\n")
    }

    var listed = "set sub/a.plist:autohide to true\n"
    if before.is_absent { listed.add("set sub/a.plist:x to integer 1\n") }
    if before.is_hidden or after is not :file { listed = "no changes to copy\n" }
    expect run_command("extract before after") == CommandResult {
      stdout: listed,
      stderr: "{warnings}prefcopy: warning: there are no --idle snapshots, so no churn is left out\n",
    }
  })
}

test "files and folders can't be mixed" with scenarios {
  with_folders(() => {
    expect run_command("extract before after/dock.plist")
      == refusal("after/dock.plist is a file, but has to be a folder")
  })
}

test "a folder's copy has the files that the recipe names, and twice equals once" with scenarios {
  with_folder_recipe(() => {
    expect run_command("apply recipe target --out once")
      == CommandResult { stdout: "dock.plist: changed\nByHost/saver.plist: created\n" }
    expect documents.decode(contents_of("once/dock.plist")) == documents.decode(dock(true, 70))
    expect documents.decode(contents_of("once/ByHost/saver.plist")) == documents.decode(only_pinned)
    expect read_file("once/damaged.plist") is none and read_file("once/notes.txt") is none

    expect run_command("apply recipe once --out twice").exit_code == 0
    for name in ["dock.plist", "ByHost/saver.plist"] {
      expect contents_of("twice/{name}") == contents_of("once/{name}")
    }
  })
}

test "a file that was extracted from can be copied, though its name has a line break"
    with scenarios {
  with_folders(() => {
    write_file("after/a\nb.plist", only_pinned)
    expect run_command("{extract_command} --out recipe").exit_code == 0
    expect run_command("apply recipe target --out copy").exit_code == 0
    expect documents.decode(contents_of("copy/a\nb.plist")) == documents.decode(only_pinned)
  })
}

test "one conflict stops the whole folder" with scenarios {
  with_folder_recipe(() => {
    write_file("target/ByHost/saver.plist", xml("<array/>"))
    expect run_command("apply recipe target --out copy").exit_code == 1
    expect read_file("copy/dock.plist") is none
  })
}

test "a folder's copy never replaces a folder, and its recipe doesn't fit a file" with scenarios {
  with_folder_recipe(() => {
    expect run_command("apply recipe target --out target") == refusal("target: it already exists")
    expect contents_of("target/dock.plist") == dock(false, 70)
    expect run_command("apply recipe target --out after/ByHost")
      == refusal("after/ByHost: it already exists")
    expect run_command("apply recipe target/dock.plist --out copy")
      == refusal("target/dock.plist is a file, but has to be a folder")
  })
}

test "a recipe can't name a file outside the folder" with scenarios {
  with_folders(() => {
    name = each("../before/dock.plist", "../new.plist", "/new.plist", "")
    write_folder_recipe(name, inside([("a", :set(:boolean(true)))], [:xml]))
    expect run_command("apply recipe target --out copy").exit_code == 1
    expect contents_of("before/dock.plist") == dock(false, 3) and read_file("new.plist") is none
  })
}

test "a missing file isn't created just to remove from it" with scenarios {
  with_folders(() => {
    write_folder_recipe("new.plist", inside([("a", :remove)], [:xml]))
    expect run_command("apply recipe target --out copy") == CommandResult {}
    expect read_file("copy/new.plist") is none
  })
}

test "whatever fails, a folder's copy is whole or missing" with scenarios {
  set_time_limit(120s)
  with_folder_recipe(() => check_all_or_nothing("apply recipe target --out copy"))
}

test "of two runs that write the same copy at once, one wins" with scenarios {
  with_folder_recipe(() => {
    check_concurrent("apply recipe target --out copy", "apply recipe before --out copy")
  })
}
