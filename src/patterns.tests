import ./value { KeyPath }

fn covers(text: Str, path: KeyPath) -> Bool {
  (parse(text) else panic("{text} has a bad escape")).covers(path)
}

test "a star stands for any run of characters, even none" {
  expect covers("Frame *", [each("Frame ", "Frame Main", "Frame a:b/c\né")])
  expect not covers("Frame *", [each("Frame", "frame Main", "My Frame Main")])
  expect covers("*.plist", ["ByHost/a.plist"])
}

test "a star stays within one key" {
  expect not covers("view*size", ["view", "size"])
  expect not covers("*:size", each(["size"], ["a", "view", "size"]))
}

test "a pattern covers what's inside its path, and nothing around it" {
  expect covers("a:*", each(["a", "b"], ["a", "b", "c"]))
  expect not covers("a:*", each([], ["a"]))
  expect covers(":", each([], ["a"])) and not covers("*", [])
}

test "an escaped star is a real one" {
  text = each(`a\u{2a}`, `a\*`)
  expect covers(text, ["a*"]) and not covers(text, [each("a", "ab")])
}

test "nothing but a star is a wildcard" {
  text = each("?", "[ab]", `{a,b}`, "!a", "#a")
  expect covers(text, [text]) and not covers(text, ["a"])
}

expect parse(each(`*\`, `*\u{z}`)) is none

table Symbol | typed: Str | text: Str {
  wildcard   | "*"        | ""
  letter     | "a"        | "a"
  accented   | "é"        | "é"
  star       | `\u{2a}`   | "*"
  question   | "?"        | "?"
  backslash  | `\\`       | `\`
}

// Tries every run that a wildcard could stand for.
fn matches_slowly(pattern: [Symbol], key: [Symbol]) -> Bool {
  if pattern.is_empty() { return key.is_empty() }
  if pattern[0] is :wildcard {
    return matches_slowly(pattern[1..], key)
      or (not key.is_empty() and matches_slowly(pattern, key[1..]))
  }

  not key.is_empty() and key[0] == pattern[0] and matches_slowly(pattern[1..], key[1..])
}

fn words_up_to(size: Int, symbols: [Symbol]) -> List<List<Symbol>> {
  var words: List<List<Symbol>> = [[]]
  if size == 0 { return words }
  for rest in words_up_to(size - 1, symbols) {
    for symbol in symbols { words.push([symbol] + rest) }
  }

  words
}

test "every short pattern matches the keys that a slow search says it does" {
  keys = words_up_to(3, Symbol.all.filter(symbol => symbol is not :wildcard))
  for symbols in words_up_to(4, Symbol.all) {
    pattern = parse(symbols.map(symbol => symbol.typed).join("")) else panic("the escapes are good")
    for key in keys {
      expect pattern.covers([key.map(symbol => symbol.text).join("")])
        == matches_slowly(symbols, key)
    }
  }
}
