// Leaving changes out by path, with --exclude.
import server/scenarios { CommandResult, read_file, run_command }
import ../documents
import ../main { with_machine }
import ../samples { dictionary, numbers, strings, tile }
import ../value { Value }
import ./helpers {
  app, apps, by_id, contents_of, extract_between, extract_command, idle_and_before, only_warning,
  refusal, with_files, write_list,
}

fn finder(frame: Int, has_path_bar: Bool, take others: List<(Text, Value)>) -> Value {
  dictionary(
    [
      ("NSWindow Frame Main", :string("{frame} {frame}")),
      ("count", :integer(frame)),
      ("ShowPathbar", :boolean(has_path_bar)),
    ] + others
  )
}

fn apps_and_languages(take tiles: List<Value>, languages: [Str]) -> Value {
  dictionary([("apps", :array(tiles)), ("languages", strings(languages))])
}

test "excluded changes are listed among the churn, and create no file or dictionary"
    with scenarios {
  with_machine(() => {
    view = dictionary([("size", :integer(64)), ("NSWindow Frame Info", :string("7 7"))])
    own_disks = dictionary([("old", :boolean(true))])
    write_list("idle1/finder.plist", finder(1, false, [("disks", numbers([("old", 1)]))]))
    write_list("before/finder.plist", finder(2, false, [("disks", numbers([("old", 1)]))]))
    write_list("after/finder.plist", finder(3, true, [
      ("disks", dictionary([("usb", numbers([("x", 5)]))])),
      ("view", view),
    ]))
    write_list("after/settings.plist", dictionary([("NSWindow Frame Main", :string("5 5"))]))
    write_list("target/finder.plist", finder(9, false, [("disks", own_disks)]))

    options = "--exclude '*:NSWindow Frame *' --exclude finder.plist:disks"
    expect run_command("extract before after {idle_and_before} {options} --out recipe")
      == CommandResult {
        stdout: """
          set finder.plist:ShowPathbar to true
          set finder.plist:view:size to integer 64
          set finder.plist:view:NSWindow Frame Info to "7 7"
          left out: set finder.plist:NSWindow Frame Main to "3 3"
          left out: set finder.plist:count to integer 3
          left out: remove finder.plist:disks:old
          left out: set finder.plist:disks:usb:x to integer 5
          left out: set settings.plist:NSWindow Frame Main to "5 5"

          """,
      }

    expect run_command("apply recipe target --out copy")
      == CommandResult { stdout: "finder.plist: changed\n" }
    expect documents.decode(contents_of("copy/finder.plist"))
      == :embedded(:xml, finder(9, true, [("disks", own_disks), ("view", view)]))
    expect read_file("copy/settings.plist") is none
  })
}

test "a pattern wins over a request, which isn't refused for that" with scenarios {
  with_machine(() => {
    for (name, number) in [("idle1", 1), ("before", 2), ("after", 3)] {
      flag = Value.boolean(name == "after")
      write_list(name, dictionary([
        ("window", numbers([("x", number), ("y", number)])),
        ("recent", :integer(number)),
        ("a*", flag),
        ("ab", flag),
        ("zoom", flag),
      ]))
    }

    command = "extract before after {idle_and_before} --include window --include recent"
    options = `--exclude window:y --exclude rec*ent --exclude 'a\u{2a}'`
    expect run_command("{command} {options}") == CommandResult {
      stdout: """
        set window:x to integer 3
        set ab to true
        set zoom to true
        left out: set window:y to integer 3
        left out: set recent to integer 3
        left out: set a* to true

        """,
    }
  })
}

test "a recipe whose changes are all excluded changes nothing" with scenarios {
  with_files(() => {
    expect run_command("{extract_command} --exclude {each(":", "*")} --exclude x --out recipe")
      == CommandResult {
        stdout: "left out: set autohide to true\nleft out: set x to integer 4\nno changes to copy\n",
      }

    expect run_command("apply recipe target --out copy").exit_code == 0
    expect read_file("copy") == read_file("target")
  })
}

test "a pattern doesn't reach inside a value that goes whole, and then only gets a warning"
    with scenarios {
  with_machine(() => {
    old_value = numbers([("k", 1)])
    before =
      dictionary([("old", old_value), ("view", numbers([("size", 1)])), ("new", strings([]))])
    after = dictionary([("view", numbers([("size", 2)])), ("new", old_value)])
    options = "--exclude old:k --exclude view*size --exclude new:k"
    expect extract_between(before, after, "{options} --out recipe") == CommandResult {
      stdout: "remove old\nset view:size to integer 2\nset new to dictionary of 1 key\n",
      stderr: """
        prefcopy: warning: --exclude old:k matches no change
        prefcopy: warning: --exclude view*size matches no change
        prefcopy: warning: --exclude new:k matches no change

        """,
    }

    expect run_command("apply recipe before --out copy").exit_code == 0
    expect documents.decode(contents_of("copy")) == :embedded(:xml, after)
  })
}

test "a pattern that matches only churn gets no warning, and a warning has it as it was typed"
    with scenarios {
  with_files(() => {
    expect run_command(`extract before before --idle idle1 --idle idle2 --exclude '\u{78}*'`)
      == only_warning(`--exclude \u{78}* matches no change`)
    expect run_command("{extract_command} --exclude x") == run_command(extract_command)
  })
}

test "a pattern that's badly escaped is refused as a request is" with scenarios {
  with_files(() => {
    expect run_command(`extract before after --exclude 'x\' --out recipe`)
      == refusal(`--exclude x\ ends with a lone backslash`)
    expect run_command(`extract before after --exclude '*\u{z}' --out recipe`)
      == refusal(`--exclude *\u{z} has a bad escape`)
    expect read_file("recipe") is none
  })
}

test "a star is no wildcard in --include or --items" with scenarios {
  with_files(() => {
    expect run_command("{extract_command} --include *") == refusal("--include * matches no change")
    expect extract_between(apps([]), apps([]), "--items app*")
      == refusal("--items app*: AFTER has no array there")
  })
}

test "a new item arrives without its excluded values, and an excluded one doesn't" with scenarios {
  with_machine(() => {
    before = [app("Safari", guid: 1, badge: :boolean(false)), app("Maps", guid: 2)]
    after = [
      app("Safari", guid: 11, badge: :boolean(true)),
      app("Terminal", guid: 3),
      app("Messages", guid: 4),
      app("Music", guid: 5),
    ]
    options = "--exclude apps:*:GUID --exclude apps:M*s --exclude languages:de"
    expect extract_between(
      apps_and_languages(before, ["en"]),
      apps_and_languages(after, ["en", "de"]),
      "{by_id} --items languages {options} --out recipe",
    )
      == CommandResult {
        stdout: """
          set apps:Safari:badge to true
          add apps:Terminal at the end
          set apps:Terminal:tile:id to "Terminal"
          add apps:Music at the end
          set apps:Music:tile:id to "Music"
          left out: set apps:Safari:GUID to integer 11
          left out: remove apps:Maps
          left out: set apps:Terminal:GUID to integer 3
          left out: add apps:Messages at the end
          left out: set apps:Messages:GUID to integer 4
          left out: set apps:Messages:tile:id to "Messages"
          left out: set apps:Music:GUID to integer 5
          left out: add languages:de at the end

          """,
      }

    (music, maps) = (app("Music", guid: 90), app("Maps", guid: 91))
    write_list("target", apps([music, maps, app("Safari", guid: 92, badge: :boolean(false))]))
    expect run_command("apply recipe target --out copy")
      == CommandResult { stdout: "target: changed\n" }
    terminal = app("Terminal")
    expect documents.decode(contents_of("copy")) == :embedded(:xml, apps([
      music,
      maps,
      app("Safari", guid: 92, badge: :boolean(true)),
      terminal,
    ]))
  })
}

test "a new item whose name is excluded isn't added, and its values reach only one that's there"
    with scenarios {
  pattern = each("apps:*:tile:id", "apps:*:tile")
  with_machine(() => {
    after = apps([app("Music", guid: 1), app("News", guid: 2)])
    options = "{by_id} --include apps:News --exclude {pattern} --out recipe"
    expect extract_between(apps([]), after, options) == CommandResult {
      stdout: """
        set apps:Music:GUID to integer 1
        set apps:News:GUID to integer 2
        left out: add apps:Music at the end
        left out: set apps:Music:tile:id to "Music"
        left out: add apps:News at the end
        left out: set apps:News:tile:id to "News"

        """,
      stderr: """
        prefcopy: warning: apps:Music isn't added, since its name is excluded
        prefcopy: warning: apps:News isn't added, since its name is excluded

        """,
    }

    write_list("target", apps([app("Music", guid: 90)]))
    expect run_command("apply recipe target --out once")
      == CommandResult { stdout: "target: changed\nskipped: apps:News\n" }
    expect documents.decode(contents_of("once")) == :embedded(:xml, apps([app("Music", guid: 1)]))
    expect run_command("apply recipe once --out twice").exit_code == 0
    expect contents_of("twice") == contents_of("once")
  })
}

test "a pattern that goes on past an item's name doesn't hold the item back" with scenarios {
  with_machine(() => {
    after = apps([tile("a")])
    expect extract_between(apps([]), after, "--items apps=id --exclude apps:a:id:*")
      == CommandResult {
        stdout: "add apps:a at the end\nset apps:a:id to \"a\"\n",
        stderr: "prefcopy: warning: --exclude apps:a:id:* matches no change\n",
      }
  })
}
