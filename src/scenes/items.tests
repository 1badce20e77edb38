// Copying an array item by item, with --items.
import file_details
import server/scenarios { CommandResult, read_file, run_command, write_file }
import ../changes { Change }
import ../documents
import ../main { with_machine }
import ../recipes { Recipe }
import ../samples { add_tile, by_name, dictionary, inside, strings, tile }
import ../value { Value }
import ./helpers {
  app, apps, by_id, contents_of, dock, extract_between, extract_command, idle_and_before,
  only_warning, refusal, with_folders, write_list,
}

fn change_apps(take changes: List<(Text, Change)>) -> Change {
  inside([("apps", by_name(["id"], changes))], [:xml])
}

test "the edits to the Dock are copied tile by tile" with scenarios {
  with_machine(() => {
    (off, on, one) = (Value.boolean(false), Value.boolean(true), Value.integer(1))
    spacer = dictionary([("spacer", on)])
    for (name, date) in [("idle1", 1), ("before", 2)] {
      write_list(name, apps([
        app("Safari", date: date, badge: off),
        app("Mail", date: 5),
        app("Notes", date: 5, badge: off),
        app("Maps", date: date),
      ]))
    }

    write_list("after", apps([
      app("Music", date: 7),
      app("Safari", date: 3, badge: on),
      app("Notes", date: 5, badge: on),
      app("Terminal", date: 8),
      app("News", date: 9),
    ]))
    write_list("target", apps([
      app("News", date: 40, badge: one),
      app("Mail", date: 41),
      spacer,
      app("Maps", date: 42),
      app("Safari", date: 43, badge: off),
      app("Xcode", date: 44, badge: one),
    ]))
    expect run_command("extract before after {idle_and_before} {by_id} --out recipe")
      == CommandResult {
        stdout: """
          set apps:Safari:badge to true
          remove apps:Mail
          set apps:Notes:badge to true
          add apps:Music at the front
          set apps:Music:tile:id to "Music"
          set apps:Music:tile:date to integer 7
          add apps:Terminal at the end
          set apps:Terminal:tile:id to "Terminal"
          set apps:Terminal:tile:date to integer 8
          add apps:News at the end
          set apps:News:tile:id to "News"
          set apps:News:tile:date to integer 9
          left out: set apps:Safari:tile:date to integer 3
          left out: remove apps:Maps

          """,
      }

    expect run_command("apply recipe target --out copy")
      == CommandResult { stdout: "target: changed\nskipped: apps:Notes\n" }
    wanted = apps([
      app("Music", date: 7),
      app("News", date: 9, badge: one),
      spacer,
      app("Maps", date: 42),
      app("Safari", date: 43, badge: on),
      app("Xcode", date: 44, badge: one),
      app("Terminal", date: 8),
    ])
    expect documents.decode(contents_of("copy")) == :embedded(:xml, wanted)
    expect run_command("apply recipe copy --out again")
      == CommandResult { stdout: "copy: unchanged\nskipped: apps:Notes\n" }
    expect contents_of("again") == contents_of("copy")
  })
}

test "strings are their own names, and other arrays still go whole" with scenarios {
  with_machine(() => {
    for (folder, languages, height) in [
      ("idle1", strings(["en", "it", "es", "ja"]), 2),
      ("before", strings(["es", "en"]), 2),
      ("after", strings(["de", "nl", "es", "it", "ja", "a:b"]), 3),
    ] {
      size: Value = :array([:integer(1), :integer(height)])
      write_list("{folder}/g.plist", dictionary([("languages", languages), ("size", size)]))
    }

    command = "extract before after {idle_and_before} --items g.plist:languages"
    expect run_command("{command} --include g.plist:languages:ja").stdout.lines() == [
      "remove g.plist:languages:en",
      "add g.plist:languages:de at the front",
      "add g.plist:languages:nl at the front",
      "add g.plist:languages:ja at the end",
      `add g.plist:languages:a\:b at the end`,
      "set g.plist:size to array of 2 items",
      "left out: add g.plist:languages:it at the end",
    ]
  })
}

test "a new order of items and a change to unnamed ones only get warnings" with scenarios {
  with_machine(() => {
    (mail, maps, spacer) = (app("Mail", date: 1), app("Maps", date: 1), tile("not at tile:id"))
    expect extract_between(apps([mail, maps]), apps([maps, mail]), by_id)
      == only_warning("the items of apps are in a new order, which isn't copied")
    expect extract_between(apps([mail, spacer]), apps([mail, :string("Maps")]), by_id)
      == only_warning("the unnamed items of apps have changed, but are never copied")
    expect extract_between(apps([mail, spacer]), apps([:embedded(:binary, spacer), mail]), by_id)
      == CommandResult { stdout: "no changes to copy\n" }
  })
}

test "an array that BEFORE lacks is empty there, and is created as AFTER stores it" with scenarios {
  with_machine(() => {
    option = `--items 'd:a\u{3d}b'`
    expect extract_between(
      dictionary([]),
      dictionary([("d", dictionary([("a=b", strings([]))]))]),
      option,
    ) == CommandResult { stdout: "no changes to copy\n" }

    after = dictionary([("d", dictionary([("a=b", :embedded(:binary, strings(["y", "x"])))]))])
    expect extract_between(dictionary([]), after, "{option} --out recipe")
      == CommandResult { stdout: "add d:a=b:y at the end\nadd d:a=b:x at the end\n" }
    expect run_command("apply recipe before --out copy").exit_code == 0
    expect documents.decode(contents_of("copy")) == :embedded(:xml, after)
  })
}

test "--items can name a whole file, and only its first = divides PATH from KEY" with scenarios {
  with_machine(() => {
    after: Value = :array([dictionary([("a=b", :string("x"))])])
    expect extract_between(:array([]), after, "--items :=a=b --out recipe").stdout.lines()
      == ["add x at the end", `set x:a=b to "x"`]
    expect run_command("apply recipe before --out copy").exit_code == 0
    expect documents.decode(contents_of("copy")) == :embedded(:xml, after)
  })
}

test "an array that came or changed type while idle takes its items along" with scenarios {
  with_machine(() => {
    write_list("idle1", each(dictionary([]), dictionary([("apps", each(:null, dictionary([])))])))
    write_list("before", apps([]))
    write_list("after", apps([:string("a")]))
    expect run_command("extract before after {idle_and_before} --items apps").stdout
      == "left out: add apps:a at the end\nno changes to copy\n"
  })
}

test "an --items PATH that isn't an array's is refused" with scenarios {
  with_machine(() => {
    (list, other) =
      (apps([tile("a", [("tags", strings([]))])]), dictionary([("apps", :boolean(true))]))
    expect extract_between(list, list, "--items langauges --out recipe")
      == refusal("--items langauges: AFTER has no array there")
    expect extract_between(list, other, "--items apps")
      == refusal("--items apps: AFTER has no array there")
    expect extract_between(other, list, "--items apps")
      == refusal("--items apps: BEFORE has something other than an array there")
    expect extract_between(list, list, "--items apps=id --items apps:a:tags")
      == refusal("--items apps:a:tags: it leads through the array apps")

    nested = dictionary([("apps", list)])
    expect extract_between(list, nested, "--items apps:apps")
      == refusal("--items apps:apps: it leads through the array apps")
    expect extract_between(other, nested, "--items apps:apps")
      == refusal("--items apps:apps: apps isn't a dictionary in BEFORE")
    expect extract_between(list, list, `--items 'apps=\u{z}'`)
      == refusal(`--items \u{z} has a bad escape`)
    expect read_file("recipe") is none
  })
}

test "an item's name that's in any snapshot's array twice is refused" with scenarios {
  (twice, label) = each(("before", "BEFORE"), ("after", "AFTER"), ("idle2", "idle snapshot 2"))
  with_machine(() => {
    for name in ["idle1", "idle2", "before", "after"] {
      write_list(name, apps([app("Mail", date: 1)]))
    }

    write_list(twice, apps([app("Maps", date: 1), app("Mail", date: 1), app("Maps", date: 2)]))
    expect run_command("{extract_command} {by_id}")
      == refusal("--items apps: {label} has the name Maps twice")
  })
}

test "the same PATH twice in --items is a wrong command line" with scenarios {
  with_machine(() => {
    ran = extract_between(
      apps([]),
      apps([]),
      "--items apps --items {each("apps", "apps=id", `'\u{61}pps'`)}",
    )
    expect ran.exit_code == 2 and ran.stderr.contains("has the same PATH twice")
  })
}

test "--items is checked in a file that has no changes, or that a link hides in BEFORE"
    with scenarios {
  is_hidden = each(false, true)
  with_folders(() => {
    write_list("after/apps.plist", apps([app("Mail", date: 1)]))
    if is_hidden {
      file_details.make_symlink("dock.plist", "before/apps.plist")
    } else {
      write_list("before/apps.plist", apps([app("Mail", date: 1)]))
    }

    command = "{extract_command} --items apps.plist:apps=tile:id"
    expect run_command(command) == run_command(extract_command)
    expect run_command(command).exit_code == 0
    expect run_command("{command} --items apps.plist:other").stderr
      .ends_with("--items apps.plist:other: AFTER has no array there\n")
    expect run_command("{command} --items other.plist:apps").stderr
      .ends_with("--items other.plist:apps: AFTER has no array there\n")

    write_list("idle1/apps.plist", apps([app("Mail", date: 1), app("Mail", date: 2)]))
    expect run_command(command).stderr.ends_with("idle snapshot 1 has the name Mail twice\n")
  })
}

test "each skipped item is listed once, after the files, even if its file is missing"
    with scenarios {
  with_folders(() => {
    badge = inside([("badge", :set(:boolean(true))), ("old", :remove)])
    change = inside([
      ("a.plist", change_apps([("z", badge), ("here", badge), ("gone", :remove), ("b:\n", badge)])),
      ("missing.plist", change_apps([("c", badge)])),
      ("dock.plist", change_apps([("d", inside([("old", :remove)]))])),
      ("done.plist", change_apps([("here", add_tile("here", :end)), ("gone", :remove)])),
    ])
    write_file("recipe", Recipe { scope: :folder, change }.encode())
    for name in ["a", "done"] { write_list("target/{name}.plist", apps([tile("here")])) }
    ran = run_command("apply recipe target --out copy")
    expect ran.exit_code == 0 and ran.stderr == ""
    expect ran.stdout.lines() == [
      "a.plist: changed",
      "dock.plist: unchanged",
      "done.plist: already as the recipe says",
      "skipped: a.plist:apps:z",
      `skipped: a.plist:apps:b\:\u{a}`,
      "skipped: missing.plist:apps:c",
      "skipped: dock.plist:apps:d",
    ]
    expect contents_of("copy/dock.plist") == dock(false, 70)
    expect read_file("copy/missing.plist") is none
  })
}

test "nothing is written if the changes to items don't fit" with scenarios {
  with_machine(() => {
    write_file("recipe", Recipe { scope: :file, change: change_apps([("a", :remove)]) }.encode())
    write_list("target", dictionary([("apps", dictionary([]))]))
    expect run_command("apply recipe target --out copy")
      == refusal("target: apps isn't an array, but the recipe has changes to its items")

    write_list("target", apps([tile("a"), tile("a")]))
    expect run_command("apply recipe target --out copy")
      == refusal("target: apps:a is in its array twice")

    renaming = change_apps([("b", add_tile("c", :end))])
    write_file("recipe", Recipe { scope: :file, change: renaming }.encode())
    expect run_command("apply recipe target --out copy")
      == refusal("target: apps:b wouldn't have that name after the recipe's changes to it")
    expect read_file("copy") is none
  })
}
