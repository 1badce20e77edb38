// Files and values that can't be read as property lists.
import server/scenarios { read_file_bytes, run_command, write_file }
import ../documents
import ../main { with_machine }
import ../recipes { Recipe }
import ../samples { dictionary, inside, numbers, strings, xml }
import ./helpers {
  binary, contents_of, extract_between, extract_command, only_pinned, refusal, with_files,
  with_folders, with_recipe,
}

const not_whole = "it's cut short, or has something joined to its end"

// The first 170 of a file's 318 bytes, which end just where its embedded list `view` does.
fn cut_dock() -> List<u8> {
  view = dictionary([
    ("icon size", :integer(64)),
    ("window x", :integer(310)),
    ("sort", :string("name")),
  ])
  whole = binary(dictionary([
    ("autohide", :boolean(true)),
    ("tilesize", :integer(48)),
    ("orientation", :string("left")),
    ("view", :embedded(:binary, view)),
    ("toolbar", :embedded(:binary, strings(["back", "forward", "search"]))),
    ("recent", strings(["a.txt", "b.txt"])),
  ]))
  expect whole.size == 318 and whole[..170].ends_with(binary(view))
  whole[..170]
}

test "a snapshot that's missing or damaged stops the extraction" with scenarios {
  with_files(() => {
    expect run_command("extract before nowhere") == refusal("nowhere: no such file or folder")
    write_file("idle2", "junk")
    expect run_command(extract_command)
      == refusal("idle2 can't be read as a property list: Invalid file")
  })
}

test "a damaged file matters once it has changed" with scenarios {
  with_folders(() => {
    write_file("after/damaged.plist", only_pinned)
    expect run_command(extract_command)
      == refusal("before/damaged.plist can't be read as a property list: Invalid file")
  })
}

test "a bad date is refused with its text and the file's name" with scenarios {
  text = each("2027-01-06T10:00:00.5Z", "today")
  with_files(() => {
    write_file("after", xml("<dict><key>d</key><date>{text}</date></dict>"))
    expect run_command("extract before after")
      == refusal("after can't be read as a property list: a date can't be read at line 1: '{text}'")
  })
}

test "a binary file that's cut short, or has another joined to it, stops the run" with scenarios {
  with_recipe(() => {
    room = binary(:embedded(:binary, :string("Room 101")))
    write_file(
      "bad",
      each(cut_dock(), copy room[..61], binary(:string("one")) + binary(:string("two"))),
    )
    command = each(
      "extract before bad",
      "extract bad after",
      "extract before after --idle idle1 --idle bad",
      "apply recipe bad",
    )
    expect run_command("{command} --out new")
      == refusal("bad can't be read as a property list: {not_whole}")
    expect read_file_bytes("new") is none
  })
}

test "a binary recipe that has another joined to it is refused" with scenarios {
  with_files(() => {
    recipe = Recipe { scope: :file, change: inside([("id", :set(:uid(1)))]) }.encode()
    write_file("recipe", recipe + recipe)
    expect run_command("apply recipe target --out copy")
      == refusal("recipe isn't a recipe: {not_whole}")
    expect read_file_bytes("copy") is none
  })
}

test "as a value, a list that's cut or joined is data, and all of its bytes count" with scenarios {
  with_machine(() => {
    first = binary(numbers([("n", 1)]))
    before =
      dictionary([("cut", :integer(0)), ("joined", :bytes(first + binary(numbers([("n", 2)]))))])
    after = dictionary([
      ("cut", :bytes(cut_dock())),
      ("joined", :bytes(first + binary(numbers([("n", 3)])))),
    ])
    expect extract_between(before, after, "--out recipe").stdout
      == "set cut to data of 170 bytes\nset joined to data of 100 bytes\n"
    expect run_command("apply recipe before --out copy").exit_code == 0
    expect documents.decode(contents_of("copy")) == :embedded(:xml, after)
  })
}
