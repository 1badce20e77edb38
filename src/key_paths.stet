// How a key path is typed and shown: its keys with colons between them, as in `View:Size`.
import ./value { KeyPath }

// Stands for the path that has no keys, which is the whole snapshot.
const whole = ":"

// A backslash makes the next character part of the key. Returns none if there's none after it.
pub fn parse(text: Str) -> KeyPath? {
  var path = List<Text>(), key = "", is_escaped = false
  if text == whole { return path }

  for char in text.chars {
    if is_escaped or char is not ':' | '\\' {
      key.push_char(char)
      is_escaped = false
    } else if char == ':' {
      path.push(replace(edit key, ""))
    } else {
      is_escaped = true
    }
  }

  if is_escaped { return none }
  path.push(key)
  path
}

pub fn show(path: [Text]) -> Text {
  if path.is_empty() { return whole }
  path.map(key => key.replace("\\", "\\\\").replace(":", "\\:")).join(":")
}

expect parse("ByHost/a.plist:View:Size") == ["ByHost/a.plist", "View", "Size"]
expect parse(`http\://a\\:é`) == [`http://a\`, "é"]
expect parse(`a\`) is none

table Fragment | text: Str {
  letter       | "a"
  colon        | ":"
  backslash    | "\\"
}

test "a path that's shown can be typed back" (keys: List<List<Fragment>>) {
  path = keys.map(key => key.map(fragment => fragment.text).join(""))

  // Two empty keys look like the whole snapshot, and a request for that covers them.
  expected: KeyPath = if path == ["", ""] { [] } else { path }
  expect parse(show(path)) == expected
}
