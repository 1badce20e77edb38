// These tests run the real main and the real plistlib, on a simulated machine.
import codec
import file_details
import server/scenarios { CommandResult, read_file, run_command, write_file }
import ./changes { Change }
import ./documents
import ./samples { add_tile, by_name, dictionary, inside, numbers, strings, tile, xml }
import ./value { Format, Value, in_layers }
import ./scenes/helpers {
  app, apps, binary, by_id, contents_of, dock, extract_between, extract_command, idle_and_before,
  only_warning, refusal, with_files, with_folders, write_list,
}

// Plays a scene on a machine that has the program and no files.
pub fn with_machine(scene: fn()) { scenarios.run(main, autostart: false, files: [], scene) }

fn change_apps(take changes: List<(Text, Change)>) -> Change {
  inside([("apps", by_name(["id"], changes))], [:xml])
}

test "each skipped item is listed once, after the files, even if its file is missing"
    with scenarios {
  with_folders(() => {
    badge = inside([("badge", :set(:boolean(true))), ("old", :remove)])
    change = inside([
      ("a.plist", change_apps([("z", badge), ("here", badge), ("gone", :remove), ("b:\n", badge)])),
      ("missing.plist", change_apps([("c", badge)])),
      ("dock.plist", change_apps([("d", inside([("old", :remove)]))])),
      ("done.plist", change_apps([("here", add_tile("here", :end)), ("gone", :remove)])),
    ])
    write_file("recipe", Recipe { scope: :folder, change }.encode())
    for name in ["a", "done"] { write_list("target/{name}.plist", apps([tile("here")])) }
    ran = run_command("apply recipe target --out copy")
    expect ran.exit_code == 0 and ran.stderr == ""
    expect ran.stdout.lines() == [
      "a.plist: changed",
      "dock.plist: unchanged",
      "done.plist: already as the recipe says",
      "skipped: a.plist:apps:z",
      `skipped: a.plist:apps:b\:\u{a}`,
      "skipped: missing.plist:apps:c",
      "skipped: dock.plist:apps:d",
    ]
    expect contents_of("copy/dock.plist") == dock(false, 70)
    expect read_file("copy/missing.plist") is none
  })
}

test "nothing is written if the changes to items don't fit" with scenarios {
  with_machine(() => {
    write_file("recipe", Recipe { scope: :file, change: change_apps([("a", :remove)]) }.encode())
    write_list("target", dictionary([("apps", dictionary([]))]))
    expect run_command("apply recipe target --out copy")
      == refusal("target: apps isn't an array, but the recipe has changes to its items")

    write_list("target", apps([tile("a"), tile("a")]))
    expect run_command("apply recipe target --out copy")
      == refusal("target: apps:a is in its array twice")

    renaming = change_apps([("b", add_tile("c", :end))])
    write_file("recipe", Recipe { scope: :file, change: renaming }.encode())
    expect run_command("apply recipe target --out copy")
      == refusal("target: apps:b wouldn't have that name after the recipe's changes to it")
    expect read_file("copy") is none
  })
}

test "the edits to the Dock are copied tile by tile" with scenarios {
  with_machine(() => {
    (off, on, one) = (Value.boolean(false), Value.boolean(true), Value.integer(1))
    spacer = dictionary([("spacer", on)])
    for (name, date) in [("idle1", 1), ("before", 2)] {
      write_list(name, apps([
        app("Safari", date: date, badge: off),
        app("Mail", date: 5),
        app("Notes", date: 5, badge: off),
        app("Maps", date: date),
      ]))
    }

    write_list("after", apps([
      app("Music", date: 7),
      app("Safari", date: 3, badge: on),
      app("Notes", date: 5, badge: on),
      app("Terminal", date: 8),
      app("News", date: 9),
    ]))
    write_list("target", apps([
      app("News", date: 40, badge: one),
      app("Mail", date: 41),
      spacer,
      app("Maps", date: 42),
      app("Safari", date: 43, badge: off),
      app("Xcode", date: 44, badge: one),
    ]))
    expect run_command("extract before after {idle_and_before} {by_id} --out recipe")
      == CommandResult {
        stdout: """
          set apps:Safari:badge to true
          remove apps:Mail
          set apps:Notes:badge to true
          add apps:Music at the front
          set apps:Music:tile:id to "Music"
          set apps:Music:tile:date to integer 7
          add apps:Terminal at the end
          set apps:Terminal:tile:id to "Terminal"
          set apps:Terminal:tile:date to integer 8
          add apps:News at the end
          set apps:News:tile:id to "News"
          set apps:News:tile:date to integer 9
          left out: set apps:Safari:tile:date to integer 3
          left out: remove apps:Maps

          """,
      }

    expect run_command("apply recipe target --out copy")
      == CommandResult { stdout: "target: changed\nskipped: apps:Notes\n" }
    wanted = apps([
      app("Music", date: 7),
      app("News", date: 9, badge: one),
      spacer,
      app("Maps", date: 42),
      app("Safari", date: 43, badge: on),
      app("Xcode", date: 44, badge: one),
      app("Terminal", date: 8),
    ])
    expect documents.decode(contents_of("copy")) == :embedded(:xml, wanted)
    expect run_command("apply recipe copy --out again")
      == CommandResult { stdout: "copy: unchanged\nskipped: apps:Notes\n" }
    expect contents_of("again") == contents_of("copy")
  })
}

test "strings are their own names, and other arrays still go whole" with scenarios {
  with_machine(() => {
    for (folder, languages, height) in [
      ("idle1", strings(["en", "it", "es", "ja"]), 2),
      ("before", strings(["es", "en"]), 2),
      ("after", strings(["de", "nl", "es", "it", "ja", "a:b"]), 3),
    ] {
      size: Value = :array([:integer(1), :integer(height)])
      write_list("{folder}/g.plist", dictionary([("languages", languages), ("size", size)]))
    }

    command = "extract before after {idle_and_before} --items g.plist:languages"
    expect run_command("{command} --include g.plist:languages:ja").stdout.lines() == [
      "remove g.plist:languages:en",
      "add g.plist:languages:de at the front",
      "add g.plist:languages:nl at the front",
      "add g.plist:languages:ja at the end",
      `add g.plist:languages:a\:b at the end`,
      "set g.plist:size to array of 2 items",
      "left out: add g.plist:languages:it at the end",
    ]
  })
}

test "a new order of items and a change to unnamed ones only get warnings" with scenarios {
  with_machine(() => {
    (mail, maps, spacer) = (app("Mail", date: 1), app("Maps", date: 1), tile("not at tile:id"))
    expect extract_between(apps([mail, maps]), apps([maps, mail]), by_id)
      == only_warning("the items of apps are in a new order, which isn't copied")
    expect extract_between(apps([mail, spacer]), apps([mail, :string("Maps")]), by_id)
      == only_warning("the unnamed items of apps have changed, but are never copied")
    expect extract_between(apps([mail, spacer]), apps([:embedded(:binary, spacer), mail]), by_id)
      == CommandResult { stdout: "no changes to copy\n" }
  })
}

test "an array that BEFORE lacks is empty there, and is created as AFTER stores it" with scenarios {
  with_machine(() => {
    option = `--items 'd:a\u{3d}b'`
    expect extract_between(
      dictionary([]),
      dictionary([("d", dictionary([("a=b", strings([]))]))]),
      option,
    ) == CommandResult { stdout: "no changes to copy\n" }

    after = dictionary([("d", dictionary([("a=b", :embedded(:binary, strings(["y", "x"])))]))])
    expect extract_between(dictionary([]), after, "{option} --out recipe")
      == CommandResult { stdout: "add d:a=b:y at the end\nadd d:a=b:x at the end\n" }
    expect run_command("apply recipe before --out copy").exit_code == 0
    expect documents.decode(contents_of("copy")) == :embedded(:xml, after)
  })
}

test "--items can name a whole file, and only its first = divides PATH from KEY" with scenarios {
  with_machine(() => {
    after: Value = :array([dictionary([("a=b", :string("x"))])])
    expect extract_between(:array([]), after, "--items :=a=b --out recipe").stdout.lines()
      == ["add x at the end", `set x:a=b to "x"`]
    expect run_command("apply recipe before --out copy").exit_code == 0
    expect documents.decode(contents_of("copy")) == :embedded(:xml, after)
  })
}

test "an array that came or changed type while idle takes its items along" with scenarios {
  with_machine(() => {
    write_list("idle1", each(dictionary([]), dictionary([("apps", each(:null, dictionary([])))])))
    write_list("before", apps([]))
    write_list("after", apps([:string("a")]))
    expect run_command("extract before after {idle_and_before} --items apps").stdout
      == "left out: add apps:a at the end\nno changes to copy\n"
  })
}

test "an --items PATH that isn't an array's is refused" with scenarios {
  with_machine(() => {
    (list, other) =
      (apps([tile("a", [("tags", strings([]))])]), dictionary([("apps", :boolean(true))]))
    expect extract_between(list, list, "--items langauges --out recipe")
      == refusal("--items langauges: AFTER has no array there")
    expect extract_between(list, other, "--items apps")
      == refusal("--items apps: AFTER has no array there")
    expect extract_between(other, list, "--items apps")
      == refusal("--items apps: BEFORE has something other than an array there")
    expect extract_between(list, list, "--items apps=id --items apps:a:tags")
      == refusal("--items apps:a:tags: it leads through the array apps")

    nested = dictionary([("apps", list)])
    expect extract_between(list, nested, "--items apps:apps")
      == refusal("--items apps:apps: it leads through the array apps")
    expect extract_between(other, nested, "--items apps:apps")
      == refusal("--items apps:apps: apps isn't a dictionary in BEFORE")
    expect extract_between(list, list, `--items 'apps=\u{z}'`)
      == refusal(`--items \u{z} has a bad escape`)
    expect read_file("recipe") is none
  })
}

test "an item's name that's in any snapshot's array twice is refused" with scenarios {
  (twice, label) = each(("before", "BEFORE"), ("after", "AFTER"), ("idle2", "idle snapshot 2"))
  with_machine(() => {
    for name in ["idle1", "idle2", "before", "after"] {
      write_list(name, apps([app("Mail", date: 1)]))
    }

    write_list(twice, apps([app("Maps", date: 1), app("Mail", date: 1), app("Maps", date: 2)]))
    expect run_command("{extract_command} {by_id}")
      == refusal("--items apps: {label} has the name Maps twice")
  })
}

test "the same PATH twice in --items is a wrong command line" with scenarios {
  with_machine(() => {
    ran = extract_between(
      apps([]),
      apps([]),
      "--items apps --items {each("apps", "apps=id", `'\u{61}pps'`)}",
    )
    expect ran.exit_code == 2 and ran.stderr.contains("has the same PATH twice")
  })
}

test "--items is checked in a file that has no changes, or that a link hides in BEFORE"
    with scenarios {
  is_hidden = each(false, true)
  with_folders(() => {
    write_list("after/apps.plist", apps([app("Mail", date: 1)]))
    if is_hidden {
      file_details.make_symlink("dock.plist", "before/apps.plist")
    } else {
      write_list("before/apps.plist", apps([app("Mail", date: 1)]))
    }

    command = "{extract_command} --items apps.plist:apps=tile:id"
    expect run_command(command) == run_command(extract_command)
    expect run_command(command).exit_code == 0
    expect run_command("{command} --items apps.plist:other").stderr
      .ends_with("--items apps.plist:other: AFTER has no array there\n")
    expect run_command("{command} --items other.plist:apps").stderr
      .ends_with("--items other.plist:apps: AFTER has no array there\n")

    write_list("idle1/apps.plist", apps([app("Mail", date: 1), app("Mail", date: 2)]))
    expect run_command(command).stderr.ends_with("idle snapshot 1 has the name Mail twice\n")
  })
}

fn finder(frame: Int, has_path_bar: Bool, take others: List<(Text, Value)>) -> Value {
  dictionary(
    [
      ("NSWindow Frame Main", :string("{frame} {frame}")),
      ("count", :integer(frame)),
      ("ShowPathbar", :boolean(has_path_bar)),
    ] + others
  )
}

test "excluded changes are listed among the churn, and create no file or dictionary"
    with scenarios {
  with_machine(() => {
    view = dictionary([("size", :integer(64)), ("NSWindow Frame Info", :string("7 7"))])
    own_disks = dictionary([("old", :boolean(true))])
    write_list("idle1/finder.plist", finder(1, false, [("disks", numbers([("old", 1)]))]))
    write_list("before/finder.plist", finder(2, false, [("disks", numbers([("old", 1)]))]))
    write_list("after/finder.plist", finder(3, true, [
      ("disks", dictionary([("usb", numbers([("x", 5)]))])),
      ("view", view),
    ]))
    write_list("after/settings.plist", dictionary([("NSWindow Frame Main", :string("5 5"))]))
    write_list("target/finder.plist", finder(9, false, [("disks", own_disks)]))

    options = "--exclude '*:NSWindow Frame *' --exclude finder.plist:disks"
    expect run_command("extract before after {idle_and_before} {options} --out recipe")
      == CommandResult {
        stdout: """
          set finder.plist:ShowPathbar to true
          set finder.plist:view:size to integer 64
          set finder.plist:view:NSWindow Frame Info to "7 7"
          left out: set finder.plist:NSWindow Frame Main to "3 3"
          left out: set finder.plist:count to integer 3
          left out: remove finder.plist:disks:old
          left out: set finder.plist:disks:usb:x to integer 5
          left out: set settings.plist:NSWindow Frame Main to "5 5"

          """,
      }

    expect run_command("apply recipe target --out copy")
      == CommandResult { stdout: "finder.plist: changed\n" }
    expect documents.decode(contents_of("copy/finder.plist"))
      == :embedded(:xml, finder(9, true, [("disks", own_disks), ("view", view)]))
    expect read_file("copy/settings.plist") is none
  })
}

fn apps_and_languages(take tiles: List<Value>, languages: [Str]) -> Value {
  dictionary([("apps", :array(tiles)), ("languages", strings(languages))])
}

test "a new item arrives without its excluded values, and an excluded one doesn't" with scenarios {
  with_machine(() => {
    before = [app("Safari", guid: 1, badge: :boolean(false)), app("Maps", guid: 2)]
    after = [
      app("Safari", guid: 11, badge: :boolean(true)),
      app("Terminal", guid: 3),
      app("Messages", guid: 4),
      app("Music", guid: 5),
    ]
    options = "--exclude apps:*:GUID --exclude apps:M*s --exclude languages:de"
    expect extract_between(
      apps_and_languages(before, ["en"]),
      apps_and_languages(after, ["en", "de"]),
      "{by_id} --items languages {options} --out recipe",
    )
      == CommandResult {
        stdout: """
          set apps:Safari:badge to true
          add apps:Terminal at the end
          set apps:Terminal:tile:id to "Terminal"
          add apps:Music at the end
          set apps:Music:tile:id to "Music"
          left out: set apps:Safari:GUID to integer 11
          left out: remove apps:Maps
          left out: set apps:Terminal:GUID to integer 3
          left out: add apps:Messages at the end
          left out: set apps:Messages:GUID to integer 4
          left out: set apps:Messages:tile:id to "Messages"
          left out: set apps:Music:GUID to integer 5
          left out: add languages:de at the end

          """,
      }

    (music, maps) = (app("Music", guid: 90), app("Maps", guid: 91))
    write_list("target", apps([music, maps, app("Safari", guid: 92, badge: :boolean(false))]))
    expect run_command("apply recipe target --out copy")
      == CommandResult { stdout: "target: changed\n" }
    terminal = app("Terminal")
    expect documents.decode(contents_of("copy")) == :embedded(:xml, apps([
      music,
      maps,
      app("Safari", guid: 92, badge: :boolean(true)),
      terminal,
    ]))
  })
}

test "a pattern wins over a request, which isn't refused for that" with scenarios {
  with_machine(() => {
    for (name, number) in [("idle1", 1), ("before", 2), ("after", 3)] {
      flag = Value.boolean(name == "after")
      write_list(name, dictionary([
        ("window", numbers([("x", number), ("y", number)])),
        ("recent", :integer(number)),
        ("a*", flag),
        ("ab", flag),
        ("zoom", flag),
      ]))
    }

    command = "extract before after {idle_and_before} --include window --include recent"
    options = `--exclude window:y --exclude rec*ent --exclude 'a\u{2a}'`
    expect run_command("{command} {options}") == CommandResult {
      stdout: """
        set window:x to integer 3
        set ab to true
        set zoom to true
        left out: set window:y to integer 3
        left out: set recent to integer 3
        left out: set a* to true

        """,
    }
  })
}

test "a star is no wildcard in --include or --items" with scenarios {
  with_files(() => {
    expect run_command("{extract_command} --include *") == refusal("--include * matches no change")
    expect extract_between(apps([]), apps([]), "--items app*")
      == refusal("--items app*: AFTER has no array there")
  })
}

test "a pattern that's badly escaped is refused as a request is" with scenarios {
  with_files(() => {
    expect run_command(`extract before after --exclude 'x\' --out recipe`)
      == refusal(`--exclude x\ ends with a lone backslash`)
    expect run_command(`extract before after --exclude '*\u{z}' --out recipe`)
      == refusal(`--exclude *\u{z} has a bad escape`)
    expect read_file("recipe") is none
  })
}

test "a recipe whose changes are all excluded changes nothing" with scenarios {
  with_files(() => {
    expect run_command("{extract_command} --exclude {each(":", "*")} --exclude x --out recipe")
      == CommandResult {
        stdout: "left out: set autohide to true\nleft out: set x to integer 4\nno changes to copy\n",
      }

    expect run_command("apply recipe target --out copy").exit_code == 0
    expect read_file("copy") == read_file("target")
  })
}

test "a pattern doesn't reach inside a value that goes whole, and then only gets a warning"
    with scenarios {
  with_machine(() => {
    old_value = numbers([("k", 1)])
    before =
      dictionary([("old", old_value), ("view", numbers([("size", 1)])), ("new", strings([]))])
    after = dictionary([("view", numbers([("size", 2)])), ("new", old_value)])
    options = "--exclude old:k --exclude view*size --exclude new:k"
    expect extract_between(before, after, "{options} --out recipe") == CommandResult {
      stdout: "remove old\nset view:size to integer 2\nset new to dictionary of 1 key\n",
      stderr: """
        prefcopy: warning: --exclude old:k matches no change
        prefcopy: warning: --exclude view*size matches no change
        prefcopy: warning: --exclude new:k matches no change

        """,
    }

    expect run_command("apply recipe before --out copy").exit_code == 0
    expect documents.decode(contents_of("copy")) == :embedded(:xml, after)
  })
}

test "a pattern that matches only churn gets no warning, and a warning has it as it was typed"
    with scenarios {
  with_files(() => {
    expect run_command(`extract before before --idle idle1 --idle idle2 --exclude '\u{78}*'`)
      == only_warning(`--exclude \u{78}* matches no change`)
    expect run_command("{extract_command} --exclude x") == run_command(extract_command)
  })
}

test "a new item whose name is excluded isn't added, and its values reach only one that's there"
    with scenarios {
  pattern = each("apps:*:tile:id", "apps:*:tile")
  with_machine(() => {
    after = apps([app("Music", guid: 1), app("News", guid: 2)])
    options = "{by_id} --include apps:News --exclude {pattern} --out recipe"
    expect extract_between(apps([]), after, options) == CommandResult {
      stdout: """
        set apps:Music:GUID to integer 1
        set apps:News:GUID to integer 2
        left out: add apps:Music at the end
        left out: set apps:Music:tile:id to "Music"
        left out: add apps:News at the end
        left out: set apps:News:tile:id to "News"

        """,
      stderr: """
        prefcopy: warning: apps:Music isn't added, since its name is excluded
        prefcopy: warning: apps:News isn't added, since its name is excluded

        """,
    }

    write_list("target", apps([app("Music", guid: 90)]))
    expect run_command("apply recipe target --out once")
      == CommandResult { stdout: "target: changed\nskipped: apps:News\n" }
    expect documents.decode(contents_of("once")) == :embedded(:xml, apps([app("Music", guid: 1)]))
    expect run_command("apply recipe once --out twice").exit_code == 0
    expect contents_of("twice") == contents_of("once")
  })
}

test "a pattern that goes on past an item's name doesn't hold the item back" with scenarios {
  with_machine(() => {
    after = apps([tile("a")])
    expect extract_between(apps([]), after, "--items apps=id --exclude apps:a:id:*")
      == CommandResult {
        stdout: "add apps:a at the end\nset apps:a:id to \"a\"\n",
        stderr: "prefcopy: warning: --exclude apps:a:id:* matches no change\n",
      }
  })
}

fn with_view(layers: [Format], take view: Value) -> Value {
  dictionary([("view", in_layers(layers, view))])
}

fn window(icon_size: Int, x: Int) -> Value { numbers([("icon size", icon_size), ("window x", x)]) }

fn own_window(icon_size: Int) -> Value {
  dictionary([
    ("icon size", :integer(icon_size)),
    ("window x", :integer(7)),
    ("sort", :string("date")),
  ])
}

test "one edit in a dictionary that's encoded twice leaves the target its other values"
    with scenarios {
  with_machine(() => {
    write_list("idle1", with_view([:binary, :binary], window(48, 1)))
    write_list("before", with_view([:binary, :binary], window(48, 310)))
    write_list("after", with_view([:binary, :binary], window(64, 5)))
    write_list("target", with_view([:xml, :binary], own_window(48)))
    write_list("wanted", with_view([], own_window(64)))
    expect run_command("extract before after {idle_and_before} --out recipe") == CommandResult {
      stdout: "set view:icon size to integer 64\nleft out: set view:window x to integer 5\n",
    }

    expect run_command("apply recipe target --out copy")
      == CommandResult { stdout: "target: changed\n" }
    expect documents.decode(contents_of("copy"))
      == :embedded(:xml, with_view([:xml, :binary], own_window(64)))
    expect run_command("extract wanted copy").stdout == "no changes to copy\n"
  })
}

fn list_view(layers: [Format], take columns: Value, x: Int, y: Int) -> Value {
  in_layers(layers, dictionary([("columns", columns), ("x", :integer(x)), ("y", :integer(y))]))
}

test "every option reaches through layers, and their number is never a change" with scenarios {
  with_machine(() => {
    flag = dictionary([("k", :boolean(true))])
    twice: List<Format> = [:binary, :binary]
    write_list("idle1", dictionary([
      ("view", list_view([:binary], strings(["name"]), 1, 1)),
      ("same", flag),
    ]))
    write_list("before", dictionary([
      ("view", list_view(twice, in_layers(twice, strings(["name"])), 2, 1)),
      ("same", in_layers(twice, flag)),
    ]))
    write_list("after", dictionary([
      (
        "view",
        list_view([:binary, :xml, :binary], in_layers(twice, strings(["name", "size"])), 3, 2),
      ),
      ("same", in_layers([:binary], flag)),
    ]))
    options = "--items view:columns --include view:x --exclude view:y"
    expect run_command("extract before after {idle_and_before} {options}").stdout.lines() == [
      "add view:columns:size at the end",
      "set view:x to integer 3",
      "left out: set view:y to integer 2",
    ]
  })
}

test "a dictionary, an array, an item and a file that the target lacks get AFTER's layers"
    with scenarios {
  with_folders(() => {
    list = in_layers([:binary, :xml], :array([in_layers([:xml, :binary, :binary], tile("a"))]))
    root = dictionary([("apps", list), ("view", in_layers([:xml, :binary], window(64, 5)))])
    write_list("after/new.plist", :embedded(:binary, root))
    expect run_command("{extract_command} --items new.plist:apps=id --out recipe").exit_code == 0
    expect run_command("apply recipe target --out copy").exit_code == 0
    expect documents.decode(contents_of("copy/new.plist")) == in_layers([:xml, :binary], root)
  })
}

fn archived(number: Int) -> Value {
  :bytes(xml("<dict><key>$archiver</key><true/><key>n</key><integer>{number}</integer></dict>"))
}

test "a keyed archive, and an array that --items doesn't name, go whole inside their layers"
    with scenarios {
  with_machine(() => {
    before = dictionary([
      ("k", in_layers([:binary], archived(1))),
      ("list", in_layers([:binary], strings(["a"]))),
    ])
    after = dictionary([
      ("k", in_layers([:binary], archived(2))),
      ("list", in_layers([:binary, :xml], strings(["a"]))),
    ])
    expect extract_between(before, after, "--out recipe").stdout.lines() == [
      "set k to data of 87 bytes, stored as binary",
      "set list to array of 1 item, stored as xml, stored as binary",
    ]
    expect run_command("apply recipe before --out copy").exit_code == 0
    expect documents.decode(contents_of("copy")) == :embedded(:xml, after)
  })
}

test "a saved recipe that sets a layered dictionary whole still applies" with scenarios {
  with_machine(() => {
    view = codec.base64(binary(:embedded(:binary, window(64, 5))))
    write_file(
      "recipe",
      xml(
        "<dict><key>prefcopy recipe</key><integer>1</integer><key>scope</key><string>file</string>"
          + "<key>change</key><dict><key>stored as</key><string>xml</string><key>inside</key><dict>"
          + "<key>view</key><dict><key>set</key><data>{view}</data></dict></dict></dict></dict>"
      ),
    )
    layers: List<Format> = each([], [:xml], [:binary, :xml])
    write_list("target", with_view(layers, own_window(48)))
    expect run_command("apply recipe target --out copy").exit_code == 0
    expect documents.decode(contents_of("copy"))
      == :embedded(:xml, with_view(layers, window(64, 5)))
  })
}
