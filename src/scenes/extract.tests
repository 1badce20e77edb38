// Extracting from single files: churn, requests, the list and the recipe.
import server/scenarios { CommandResult, check_all_or_nothing, read_file, run_command, write_file }
import ../documents
import ../drawn { Draw, bytes_of }
import ../key_paths
import ../main { with_machine }
import ../model
import ../recipes
import ../samples { inside, xml }
import ../steps { Step }
import ../value { KeyPath, Value }
import ./helpers { contents_of, dock, extract_command, refusal, with_files }

// Returns the value that the file has, which is binary wherever XML can't hold `file`.
fn write_drawn(path: Str, file: Value) -> Value {
  write_file(path, bytes_of(file))
  documents.decode(contents_of(path))
}

fn lines_for(steps: [Step], prefix: Str = "") -> List<Text> {
  steps.map(step => "{prefix}{step.describe()}")
}

test "the deliberate change is in the recipe, and the churn is only listed" with scenarios {
  with_files(() => {
    expect run_command("{extract_command} --out recipe")
      == CommandResult { stdout: "set autohide to true\nleft out: set x to integer 4\n" }
    expect recipes.decode(contents_of("recipe")).change
      == inside([("autohide", :set(:boolean(true)))], [:xml])
  })
}

test "churn is copied on request, and a request that matches nothing is refused" with scenarios {
  with_files(() => {
    expect run_command("{extract_command} --include x")
      == CommandResult { stdout: "set autohide to true\nset x to integer 4\n" }
    expect run_command("{extract_command} --include y --out recipe")
      == refusal("--include y matches no change")
    expect read_file("recipe") is none
  })
}

test "a request that's badly escaped is refused" with scenarios {
  with_files(() => {
    expect run_command(`extract before after --include 'x\'`)
      == refusal(`--include x\ ends with a lone backslash`)
    expect run_command(`extract before after --include '\u{z}'`)
      == refusal(`--include \u{z} has a bad escape`)
  })
}

test "two keys that differ in a control character are listed and requested apart" with scenarios {
  with_machine(() => {
    write_file("idle1", xml("<dict/>"))
    write_file("before", xml("<dict/>"))
    write_file("idle2", xml("<dict><key>a\nb</key><true/><key>a\tb</key><true/></dict>"))
    expect run_command(`extract before idle2 --idle idle1 --idle idle2 --include 'a\u{9}b'`).stdout
        .lines()
      == [`set a\u{9}b to true`, `left out: set a\u{a}b to true`]
  })
}

test "no idle snapshots get a warning, and one is a mistake" with scenarios {
  with_files(() => {
    expect run_command("extract before before") == CommandResult {
      stdout: "no changes to copy\n",
      stderr: "prefcopy: warning: there are no --idle snapshots, so no churn is left out\n",
    }

    expect run_command("extract before after --idle idle1").exit_code == 2
  })
}

test "the list has exactly the recipe's steps, and every other edit as left out" (seed: u64)
    with scenarios {
  pattern_count = each(0, 2)
  var draw = Draw.new(seed)
  with_machine(() => {
    idle1 = write_drawn("idle1", draw.file())
    idle2 = write_drawn("idle2", draw.edited(idle1, 8))
    idle3 = write_drawn("idle3", draw.edited(idle2, 8))
    before = write_drawn("before", draw.edited(idle3, 8))
    after = write_drawn("after", draw.edited(before, 3))
    edits = model.edits(before, after)

    var requested = List<KeyPath>(), command = "{extract_command} --idle idle3 --out recipe"
    for edit_made in edits {
      if draw.one_in(5) {
        request = edit_made.path.first_items(if draw.one_in(2) { 1 } else { edit_made.path.size })
        requested.push(request)
        command.add(" --include {key_paths.show(request)}")
      }
    }

    excluded = List.filled_by(pattern_count, _ => draw.pattern())
    var warnings = ""
    for pattern in excluded {
      typed = pattern.join(":")
      command.add(" --exclude {typed}")
      if not edits.any(step => model.is_excluded_by(pattern, step.path)) {
        warnings.add("prefcopy: warning: --exclude {typed} matches no change\n")
      }
    }

    ran = run_command(command)
    expect ran.exit_code == 0 and ran.stderr == warnings

    kept = edits.filter(step => {
      not model.is_left_out(step.path, [idle1, idle2, idle3], requested)
        and not excluded.any(pattern => model.is_excluded_by(pattern, step.path))
    })

    left_out = edits.filter(step => not kept.has(step))
    var expected = lines_for(kept) + lines_for(left_out, "left out: ")
    if kept.is_empty() { expected.push("no changes to copy") }
    expect ran.stdout.lines().map(line => copy line).sorted() == expected.sorted()

    saved =
      recipes.decode(contents_of("recipe")).change.map(change => model.steps_in(change)) else []
    expect lines_for(saved).sorted() == lines_for(kept).sorted()
    expect saved.all(step => step.change is not :set(_) or kept.has(step))
  })
}

test "a recipe never replaces a file" with scenarios {
  with_files(() => {
    expect run_command("{extract_command} --out after") == refusal("after: it already exists")
    expect contents_of("after") == dock(true, 4)
  })
}

test "whatever fails, a recipe is whole or missing" with scenarios {
  with_files(() => check_all_or_nothing("{extract_command} --out recipe"))
}
