// These tests call the real plistlib.
import time
import ./documents
import ./drawn { Draw, bytes_of }
import ./samples { date, dictionary, real, xml }

test "each XML element is read as its own type" {
  contents = xml(
    "<array><true/><integer>1</integer><real>1</real><string>1</string><data>MQ==</data>"
      + "<date>2001-01-01T00:00:01Z</date><dict><key>a</key><false/></dict></array>"
  )
  root: Value = :array([
    :boolean(true),
    :integer(1),
    real(1.0),
    :string("1"),
    :bytes(['1']),
    date(1.0),
    dictionary([("a", :boolean(false))]),
  ])
  expect Plists.parse(contents) == Document { format: :xml, root }
}

test "look-alikes and extremes read back in both formats" {
  root: Value = :array([
    :boolean(true),
    :integer(1),
    real(1.0),
    real(0.0),
    real(-0.0),
    real(F64.infinity()),
    :integer(Int.min_value()),
    :integer(u64.max_value()),
    :string(" é\n<&> "),
    dictionary([("", :string(""))]),
  ])
  document = Document { format: each(Format.all), root }
  expect Plists.parse(Plists.write(document)) == document
}

test "binary keeps what XML can't hold" {
  distant_past = date(-63_114_076_800.0)
  root: Value = :array([:null, :uid(7), :string("\r\0"), date(0.000_000_1), distant_past])
  document = Document { format: :binary, root }
  expect Plists.parse(Plists.write(document)) == document
  expect Plists.write(Document { format: :xml, root }) fails Refusal(_)
}

test "the distant past is read from XML too" {
  expect Plists.parse(xml("<date>0000-12-30T00:00:00Z</date>")).root == date(-63_114_076_800.0)
}

type Day = Int where 0 <= it < 366

test "every date that XML can spell is read as that moment" (day: Day, second: u16) {
  year = each("0000", "0001", "1900", "2000", "2001", "4001", "9998")
  new_year = time.parse("{year}-01-01T00:00:00Z") else panic("a valid date")
  moment = new_year + 24h * day + 1s * Int(second)
  seconds_from_2001 = F64(moment.seconds() - 978_307_200)
  expect Plists.parse(xml("<date>{moment}</date>".replace(".000", ""))).root
    == date(seconds_from_2001)
}

test "XML that plistlib would read only in part is refused" {
  body = each(
    "",
    "<true/><false/>",
    "<array><color>red</color></array>",
    "<string>a<string>b</string></string>",
    "<dict><key>a</key></dict>",
    "<integer>18446744073709551616</integer>",
  )
  expect Plists.parse(xml(body)) fails Refusal(_)
}

// With a DTD that it hasn't loaded, an XML parser passes over the entities that it doesn't know.
const doctype = `<?xml version="1.0"?><!DOCTYPE plist SYSTEM "PropertyList-1.0.dtd">`

test "XML in which plistlib would drop some of a value is refused" {
  body = each(
    "<string>a&nbsp;b</string>",
    "<data>AQ==AgM=</data>",
    "<data>_-_-AQID</data>",
    "<array>red</array>",
    "<true>false</true>",
    "<date>2020-01-01T00:00:00Z+05</date>",
    "<dict><key>a</key><dict><key/></dict><true/></dict>",
  )
  expect Plists.parse(concat([doctype, xml(body)])) fails Refusal(_)
}

test "XML that declares an entity is refused before anything expands it" {
  var entities = `<!ENTITY e0 "ha">`
  for level in 1..=12 {
    entities.add("<!ENTITY e{level} \"{"&e{level - 1};".repeat(10)}\">")
  }

  contents = concat([
    `<?xml version="1.0"?>`,
    "<!DOCTYPE plist [{entities}]>",
    xml("<string>&e12;</string>"),
  ])
  expect Plists.parse(contents) fails Refusal.other(
    "XML entity declarations are not supported in plist files"
  )
}

const every_element = "<dict><key>a</key><array><true/><false></false><integer>1</integer>"
  + "<real>1.5</real><string>s</string><data>MQ==</data><date>2001-01-01T00:00:01Z</date></array>"
  + "<key>b</key><dict></dict></dict>"

// The positions in `every_element` that aren't inside a tag.
fn places() -> List<Size> {
  List.filled_by(every_element.size + 1, at => Size(at)).filter(at => {
    every_element[..at].count("<") == every_element[..at].count(">")
  })
}

fn read_with(piece: Str, at: Size) -> Document? {
  body = "{every_element[..at]}{piece}{every_element[at..]}"
  Plists.parse(concat([doctype, xml(body)])) catch Refusal(_) { none }
}

test "whatever is added to a file, at any place, changes what's read or gets it refused" {
  piece = each("x", "!", "AQ==", "&nbsp;", "<true/>", "<key/>", "<key>b</key><dict/>", "<color/>")
  for at in places() {
    expect read_with(piece, at) != Plists.parse(xml(every_element))
  }
}

test "a comment can go anywhere in XML, and white space between elements or in data" {
  for at in places() {
    expect read_with("<!-- x -->", at) == Plists.parse(xml(every_element))

    last_tag = every_element[..at].cut_last('<').1 else ""
    if not ["key>", "string>", "integer>", "real>", "date>"].any(tag => last_tag.starts_with(tag)) {
      expect read_with(" \t\r\n", at) == Plists.parse(xml(every_element))
    }
  }
}

fn reason_for(body: Str) -> Text? {
  _ = Plists.parse(xml(body)) catch Refusal(refusal) { return refusal.reason() }
  none
}

test "a value that can't be read is refused with its type, its line and its text" {
  (element, noun, good) = each(
    ("date", "a date", "2027-01-06T10:00:00Z"),
    ("date", "a date", "0000-02-29T23:59:59Z"),
    ("integer", "an integer", "0x1f"),
    ("real", "a real", "-1.5e3"),
  )
  piece = each("", "Z", "9", " ", ".5", "+05")
  for from in 0..=good.size {
    for to in [from, min(from + 1, good.size), good.size] {
      text = "{good[..from]}{piece}{good[to..]}"
      reason = reason_for("\n<{element}>{text}</{element}>") else continue
      expect reason == "{noun} can't be read at line 2: '{text}'"
    }
  }
}

test "data that can't be read, and an element that's out of place, are refused with their line" {
  expect reason_for("\n<data>{each("A", "AQ", "AQ=")}</data>") == "data can't be read at line 2"
  expect reason_for("\n<data>é</data>") == "unexpected text in the <data> that ends at line 2"
  expect reason_for(each("\n<key>a</key>", "<dict><key/></dict>\n<true/>"))
    == "unexpected element at line 2"
}

test "a file that isn't a property list is refused" {
  contents = each("", "hello", "bplist00", "<?xml version=\"1.0\"?><array/>")
  expect Plists.parse(contents) fails Refusal(_)
}

test "may_be_list lets through whatever is parsed, however the file begins or is encoded" {
  declaration = each("", `<?xml version="1.0"?>`, `<?xml version="1.0" encoding="latin1"?>`)
  text = declaration + each("", "\n<!-- first -->") + each("<plist><true/></plist>", "<true/>")
  contents = each(
    concat([each("", "\u{feff}"), text]),
    each([], [0xff, 0xfe]) + text.bytes.flat_map(byte => [byte, 0]),
    each([], [0xfe, 0xff]) + text.bytes.flat_map(byte => [0, byte]),
    [0xff, 0xfe, 0, 0] + text.bytes.flat_map(byte => [byte, 0, 0, 0]),
    binary_file([[0x09]]),
  )
  _ = Plists.parse(contents) catch Refusal(_) { return }
  expect may_be_list(contents)
}

fn is_read(contents: [u8]) -> Bool { documents.is_property_list(contents) }

test "a whole file is read, and no part of it is" (seed: u64) {
  set_time_limit(120s)
  var draw = Draw.new(seed)
  whole = bytes_of(draw.file())
  expect is_read(whole)

  // XML is still whole without its last line break.
  size = if whole.starts_with("<?xml") { whole.size - 1 } else { whole.size }
  for cut in 0..size {
    // Tries each cut that might leave a trailer, whose last number has leading zeros, and a few
    // more.
    if whole[..cut].last_items(8).starts_with([0, 0, 0, 0]) or draw.one_in(100) {
      expect not is_read(whole[..cut])
    }
  }
}

test "no file is read with another joined to it, whether either is whole or cut" (seed: u64) {
  var draw = Draw.new(seed)
  (first, second) = (bytes_of(draw.file()), bytes_of(draw.file()))
  expect not is_read(first + each(first, second))
  expect not is_read(concat([first[..first.size / 2], second]))
  expect not is_read(concat([first, second[..second.size / 2]]))
}

// Lays out a binary file whose first object is its root. The objects have to fit in 256 bytes.
fn binary_file(objects: [List<u8>]) -> List<u8> {
  var contents = copy "bplist00".bytes, offsets = List<u8>()
  for object in objects {
    offsets.push(u8(contents.size))
    contents.extend(object)
  }

  table_at = contents.size
  contents.extend(offsets)
  contents.extend([0, 0, 0, 0, 0, 0, 1, 1])
  for number in [objects.size, 0, table_at] { contents.put_be64(u64(number)) }
  contents
}

test "a binary file is whole though it has an unused object, or zeros before its trailer" {
  contents = binary_file([[0x09], [0x51, 'a']])
  trailer_at = contents.size - 32
  padded =
    concat([contents[..trailer_at], List.filled(each(0, 1, 7), u8(0)), contents[trailer_at..]])
  expect Plists.parse(padded).root == :boolean(true)
  expect not is_read(padded + padded)
}

test "a binary dictionary that has a key twice is refused" {
  contents = binary_file([[0xd2, 1, 1, 2, 3], [0x51, 'a'], [0x08], [0x09]])
  expect Plists.parse(contents) fails Refusal(_)
}

test "an array that holds itself is refused" {
  expect Plists.parse(binary_file([[0xa1, 0]])) fails Refusal.too_deep
}

test "a tiny file that stands for a trillion values is refused" {
  set_time_limit(120s)
  var objects = List<List<u8>>()
  for next in 1..=40 { objects.push([0xa2, u8(next), u8(next)]) }
  objects.push([0x09])
  expect Plists.parse(binary_file(objects)) fails Refusal.too_large
}

fn nested_arrays(levels: Size) -> List<u8> {
  xml("<array>".repeat(levels) + "</array>".repeat(levels))
}

test "256 levels cross from Python and back, and more are refused" {
  document = Document { ..Plists.parse(nested_arrays(256)), format: each(Format.all) }
  expect Plists.parse(Plists.write(document)) == document
  expect Plists.parse(nested_arrays(each(257, 5000))) fails Refusal.too_deep
}

expect Refusal.too_deep.reason() == "it's nested too deeply"
expect Refusal.too_large.reason() == "its shared references expand to too many values"
