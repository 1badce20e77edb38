// Values that are encoded as property lists several times over.
import codec
import server/scenarios { CommandResult, run_command, write_file }
import ../documents
import ../main { with_machine }
import ../samples { dictionary, numbers, strings, tile, xml }
import ../value { Format, Value, in_layers }
import ./helpers {
  binary, contents_of, extract_between, extract_command, idle_and_before, with_folders, write_list,
}

fn with_view(layers: [Format], take view: Value) -> Value {
  dictionary([("view", in_layers(layers, view))])
}

fn window(icon_size: Int, x: Int) -> Value { numbers([("icon size", icon_size), ("window x", x)]) }

fn own_window(icon_size: Int) -> Value {
  dictionary([
    ("icon size", :integer(icon_size)),
    ("window x", :integer(7)),
    ("sort", :string("date")),
  ])
}

fn list_view(layers: [Format], take columns: Value, x: Int, y: Int) -> Value {
  in_layers(layers, dictionary([("columns", columns), ("x", :integer(x)), ("y", :integer(y))]))
}

fn archived(number: Int) -> Value {
  :bytes(xml("<dict><key>$archiver</key><true/><key>n</key><integer>{number}</integer></dict>"))
}

test "one edit in a dictionary that's encoded twice leaves the target its other values"
    with scenarios {
  with_machine(() => {
    write_list("idle1", with_view([:binary, :binary], window(48, 1)))
    write_list("before", with_view([:binary, :binary], window(48, 310)))
    write_list("after", with_view([:binary, :binary], window(64, 5)))
    write_list("target", with_view([:xml, :binary], own_window(48)))
    write_list("wanted", with_view([], own_window(64)))
    expect run_command("extract before after {idle_and_before} --out recipe") == CommandResult {
      stdout: "set view:icon size to integer 64\nleft out: set view:window x to integer 5\n",
    }

    expect run_command("apply recipe target --out copy")
      == CommandResult { stdout: "target: changed\n" }
    expect documents.decode(contents_of("copy"))
      == :embedded(:xml, with_view([:xml, :binary], own_window(64)))
    expect run_command("extract wanted copy").stdout == "no changes to copy\n"
  })
}

test "every option reaches through layers, and their number is never a change" with scenarios {
  with_machine(() => {
    flag = dictionary([("k", :boolean(true))])
    twice: List<Format> = [:binary, :binary]
    write_list("idle1", dictionary([
      ("view", list_view([:binary], strings(["name"]), 1, 1)),
      ("same", flag),
    ]))
    write_list("before", dictionary([
      ("view", list_view(twice, in_layers(twice, strings(["name"])), 2, 1)),
      ("same", in_layers(twice, flag)),
    ]))
    write_list("after", dictionary([
      (
        "view",
        list_view([:binary, :xml, :binary], in_layers(twice, strings(["name", "size"])), 3, 2),
      ),
      ("same", in_layers([:binary], flag)),
    ]))
    options = "--items view:columns --include view:x --exclude view:y"
    expect run_command("extract before after {idle_and_before} {options}").stdout.lines() == [
      "add view:columns:size at the end",
      "set view:x to integer 3",
      "left out: set view:y to integer 2",
    ]
  })
}

test "a dictionary, an array, an item and a file that the target lacks get AFTER's layers"
    with scenarios {
  with_folders(() => {
    list = in_layers([:binary, :xml], :array([in_layers([:xml, :binary, :binary], tile("a"))]))
    root = dictionary([("apps", list), ("view", in_layers([:xml, :binary], window(64, 5)))])
    write_list("after/new.plist", :embedded(:binary, root))
    expect run_command("{extract_command} --items new.plist:apps=id --out recipe").exit_code == 0
    expect run_command("apply recipe target --out copy").exit_code == 0
    expect documents.decode(contents_of("copy/new.plist")) == in_layers([:xml, :binary], root)
  })
}

test "a keyed archive, and an array that --items doesn't name, go whole inside their layers"
    with scenarios {
  with_machine(() => {
    before = dictionary([
      ("k", in_layers([:binary], archived(1))),
      ("list", in_layers([:binary], strings(["a"]))),
    ])
    after = dictionary([
      ("k", in_layers([:binary], archived(2))),
      ("list", in_layers([:binary, :xml], strings(["a"]))),
    ])
    expect extract_between(before, after, "--out recipe").stdout.lines() == [
      "set k to data of 87 bytes, stored as binary",
      "set list to array of 1 item, stored as xml, stored as binary",
    ]
    expect run_command("apply recipe before --out copy").exit_code == 0
    expect documents.decode(contents_of("copy")) == :embedded(:xml, after)
  })
}

test "a saved recipe that sets a layered dictionary whole still applies" with scenarios {
  with_machine(() => {
    view = codec.base64(binary(:embedded(:binary, window(64, 5))))
    write_file(
      "recipe",
      xml(
        "<dict><key>prefcopy recipe</key><integer>1</integer><key>scope</key><string>file</string>"
          + "<key>change</key><dict><key>stored as</key><string>xml</string><key>inside</key><dict>"
          + "<key>view</key><dict><key>set</key><data>{view}</data></dict></dict></dict></dict>"
      ),
    )
    layers: List<Format> = each([], [:xml], [:binary, :xml])
    write_list("target", with_view(layers, own_window(48)))
    expect run_command("apply recipe target --out copy").exit_code == 0
    expect documents.decode(contents_of("copy"))
      == :embedded(:xml, with_view(layers, window(64, 5)))
  })
}
