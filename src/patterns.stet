// The patterns of --exclude, which are paths in which a star stands for any run of characters.
import glob
import ./key_paths

// `typed` is for messages. Each of the `keys` is in the syntax of `glob.matches_wildcard`.
pub type Pattern { pub readonly typed: Text, keys: List<Text> }

// Returns none if an escape is bad.
pub fn parse(text: Str) -> Pattern? {
  keys = try key_paths.parse_with_stars(text)
  Pattern {
    typed: text,
    keys: keys.map(pieces => pieces.map(piece => glob.escape(piece)).join("*")),
  }
}

// Is `path` at or inside a path that matches?
pub spec fn is_covered(pattern: Pattern, path: [Text]) -> Bool {
  pattern.keys.size <= path.size
    and every at, key in pattern.keys { glob.matches_wildcard(key, path[at]) }
}

pub fn Pattern.covers(self, path: [Text]) -> Bool {
  claim result == is_covered(self, path)

  if path.size < @keys.size { return false }
  for at, key in @keys {
    if not glob.matches_wildcard(key, path[at]) { return false }
  }

  true
}
