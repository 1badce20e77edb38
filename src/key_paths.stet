// How a key path is typed and shown: its keys with colons between them, as in `View:Size`.
import printf
import ./value { KeyPath }

// Stands for the path that has no keys, which is the whole snapshot.
const whole = ":"

// Two empty keys would look like that too, so the first is written as an escape with no number.
const two_empty_keys = `\u{}:`

// A backslash makes the next character part of the key, and `\u{a}` gives one by its number in hex.
// Returns none if an escape is cut short or isn't a character.
pub fn parse(text: Str) -> KeyPath? { (try parse_with_stars(text)).map(pieces => pieces.join("*")) }

// As `parse`, but gives each key in pieces, which are divided by the stars that aren't escaped.
pub fn parse_with_stars(text: Str) -> List<List<Text>>? {
  if text == whole { return [] }
  if text == two_empty_keys { return [[""], [""]] }

  var keys = List<List<Text>>(), pieces = List<Text>(), piece = "", rest = text
  while not rest.is_empty() {
    if rest.strip_prefix(":") is some(next_key) {
      pieces.push(replace(edit piece, ""))
      keys.push(replace(edit pieces, []))
      rest = next_key
    } else if rest.strip_prefix("*") is some(next_piece) {
      pieces.push(replace(edit piece, ""))
      rest = next_piece
    } else if rest.strip_prefix(`\u{`) is some(escape) {
      (digits, after_escape) = escape.cut('}')
      piece.push_char(try Char.of(try u32.of(try digits.parse_digits(16))))
      rest = try after_escape
    } else {
      rest = rest.trim_prefix("\\")
      (char, size) = try rest.decode_char(0)
      piece.push_char(char)
      rest = rest[size..]
    }
  }

  pieces.push(piece)
  keys.push(pieces)
  keys
}

// No two paths are shown alike, since a recipe is approved by its list and requested from it.
pub fn show(path: [Text]) -> Text {
  if path.is_empty() { return whole }
  if path == ["", ""] { return two_empty_keys }
  path.map(key => show_key(key)).join(":")
}

fn show_key(key: Str) -> Text {
  var shown = ""
  for char in key.chars {
    if char.is_unsafe_to_print() {
      shown.add("\\u\{{Int(char).hex(1)}}")
    } else {
      if char is ':' | '\\' { shown.push('\\') }
      shown.push_char(char)
    }
  }

  shown
}

expect parse("ByHost/a.plist:View:Size") == ["ByHost/a.plist", "View", "Size"]
expect parse(`http\://a\\:é`) == [`http://a\`, "é"]
expect parse(`*a**:\*\u{2a}`) == ["*a**", "**"]
expect parse(each(`a\`, `\u{a`, `\u{}`, `\u{d800}`, `\u{100000000}`)) is none
expect show(["a\nb", "a\tb"]) == `a\u{a}b:a\u{9}b`
expect parse(show(["", ""])) == ["", ""]

table Fragment  | text: Str {
  letter        | "a"
  colon         | ":"
  backslash     | "\\"
  star          | "*"
  like_escape   | `u{a}`
  line_break    | "\n"
  right_to_left | "\u{202e}"
}

test "a path that's shown can be typed back" (keys: List<List<Fragment>>) {
  path = keys.map(key => key.map(fragment => fragment.text).join(""))
  expect parse(printf.replace_control_chars(show(path))) == path
}
