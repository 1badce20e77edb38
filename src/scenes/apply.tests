// Applying a recipe to a single file.
import server/scenarios { CommandResult, check_all_or_nothing, read_file, run_command, write_file }
import ../documents
import ../recipes { Recipe }
import ../samples { xml }
import ./helpers { contents_of, dock, pinned, refusal, with_files, with_recipe }

test "the copy gets the change, and keeps its own other values" with scenarios {
  with_recipe(() => {
    expect run_command("apply recipe target --out once")
      == CommandResult { stdout: "target: changed\n" }
    expect documents.decode(contents_of("once")) == documents.decode(dock(true, 70, pinned))
    expect contents_of("target") == dock(false, 70, pinned)
  })
}

test "applying twice gives the same bytes as applying once" with scenarios {
  with_recipe(() => {
    expect run_command("apply recipe target --out once").exit_code == 0
    expect run_command("apply recipe once --out twice")
      == CommandResult { stdout: "once: already as the recipe says\n" }
    expect contents_of("twice") == contents_of("once")
  })
}

test "a keyed archive is copied whole" with scenarios {
  with_files(() => {
    archive = xml("<dict><key>$archiver</key><string>NSKeyedArchiver</string></dict>")
    write_file("after", archive)
    expect run_command("extract before after --out recipe").exit_code == 0
    expect run_command("apply recipe target --out copy").exit_code == 0
    expect contents_of("copy") == archive
  })
}

test "a copy never replaces a file" with scenarios {
  with_recipe(() => {
    expect run_command("apply recipe target --out target") == refusal("target: it already exists")
    expect contents_of("target") == dock(false, 70, pinned)
  })
}

test "nothing is written for a conflict, a damaged target or a bad recipe" with scenarios {
  with_recipe(() => {
    write_file("list", xml("<array/>"))
    expect run_command("apply recipe list --out copy")
      == refusal("list: its top level isn't a dictionary, but the recipe has changes inside it")

    write_file("junk", "")
    expect run_command("apply recipe junk --out copy")
      == refusal("junk can't be read as a property list: Invalid file")
    expect run_command("apply target recipe --out copy")
      == refusal(`target isn't a recipe: "prefcopy recipe" isn't 1`)

    write_file("removal", Recipe { scope: :file, change: :remove }.encode())
    expect run_command("apply removal target --out copy")
      == refusal("target: its copy can't be written: the recipe doesn't leave it a property list")
    expect read_file("copy") is none
  })
}

test "whatever fails, a file's copy is whole or missing" with scenarios {
  with_recipe(() => check_all_or_nothing("apply recipe target --out copy"))
}
