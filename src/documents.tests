import codec
import ./samples { date, dictionary, xml }

fn data_element(contents: [u8]) -> Text { "<data>{codec.base64(contents)}</data>" }

// plistlib wouldn't write these comments, so they show that the bytes weren't written again.
const inner = xml("<!-- inner --><dict><key>n</key><integer>1</integer></dict>")

fn outer() -> List<u8> {
  blob = data_element(inner)
  xml("<!-- outer --><dict><key>z</key>{blob}<key>list</key><array>{blob}</array></dict>")
}

fn opened_inner() -> Value { :embedded(:xml, dictionary([("n", :integer(1))])) }

test "embedded lists are opened wherever they are" {
  root = dictionary([("z", opened_inner()), ("list", :array([opened_inner()]))])
  expect decode(outer()) == :embedded(:xml, root)
}

test "an embedded list is opened in each encoding that a file can have" {
  text = `<?xml version="1.0"?><!-- first --><plist version="1.0"><true/></plist>`
  contents = each(
    concat(["\u{feff}", text]),
    concat([text.replace("?>", ` encoding="windows-1252"?>`)]),
    [0xff, 0xfe] + text.bytes.flat_map(byte => [byte, 0]),
    [0xfe, 0xff] + text.bytes.flat_map(byte => [0, byte]),
  )
  list: Value = :embedded(:xml, :boolean(true))
  expect decode(contents) == list
  expect decode(xml(data_element(contents))) == :embedded(:xml, list)
}

test "a keyed archive stays bytes, and so does data that isn't a property list" {
  archive = xml("<dict><key>$archiver</key><string>NSKeyedArchiver</string></dict>")
  contents =
    each(archive, concat(["bplist00 cut short"]), concat(["<?xml version=\"1.0\"?><svg/>"]))
  expect decode(xml(data_element(contents))) == :embedded(:xml, :bytes(contents))
}

test "an unchanged file keeps its bytes" {
  root = dictionary([("list", :array([opened_inner()])), ("z", opened_inner())])
  expect encode(:xml, root, outer()) == outer()
}

test "a changed file keeps the bytes of its unchanged lists, and the order of its keys" {
  root = dictionary([("a", :uid(1)), ("list", :array([opened_inner()])), ("z", opened_inner())])
  :dictionary(entries) =
    Plists.parse(encode(:binary, root, outer())).root else panic("a dictionary")
  expect entries.keys() == ["z", "list", "a"]
  expect entries["z"] == :bytes(inner) and entries["list"] == :array([:bytes(inner)])
}

test "a value that XML would change or can't hold is written in binary" {
  root: Value =
    each(:string("a\rb"), :string("\0"), date(0.5), date(-63_114_076_800.0), :uid(1), :null)
  expect decode(encode(:xml, root, none)) == :embedded(:binary, root)
}

test "bytes that don't read back the same are never returned" {
  Plists.write.answer_next(xml("<integer>1</integer>"))
  expect encode(:binary, :boolean(true), none) fails Refusal.other(
    "writing it would change one of its values"
  )
}

test "a value that's too deep for Python is refused" {
  var root: Value = :boolean(true)
  for _ in 1..plists.max_levels { root = :array([root]) }
  expect decode(encode(:binary, root, none)) == :embedded(:binary, root)
  expect encode(:binary, :array([root]), none) fails Refusal.too_deep
}
