// The command line, and what the text of its options means. The comments on `Command` and on the
// options are the text of --help.
import cli
import ./failure { Failure }
import ./key_paths
import ./named_arrays { Naming }
import ./patterns { Pattern }
import ./value { KeyPath }

// Copies deliberate preference changes between property list files.
pub type Command =
  | extract(before: cli.File, after: cli.File, ExtractOptions)  // find the changes, for a recipe
  | apply(recipe: cli.File, target: cli.File, ApplyOptions)  // write a copy with the changes made

pub data ExtractOptions {
  idle: IdleSnapshots,  // a snapshot from a time when nothing was changed on purpose
  // copy the array at PATH item by item, each named by the string at KEY in it
  items: ItemsOptions,
  include: List<Text>,  // copy the changes at or inside PATH even if they changed while idle
  // leave out the changes at or inside a path like PATTERN, where * is any run within one key
  exclude: List<Text>,
  out: cli.File?,  // the new file to write. Without it, the changes are only listed
}

type IdleSnapshots = List<cli.File> where it.size != 1, "needs at least two snapshots to compare"

type ItemsOptions = List<Text> where not repeats_a_path(it), "has the same PATH twice"

pub data ApplyOptions {
  out: cli.File,  // where to write the copy, which mustn't exist yet
}

pub Command is cli.Cli
ApplyOptions is cli.Cli { out as "--out COPY" }

ExtractOptions is cli.Cli {
  idle as "--idle SNAPSHOT",
  items as "--items PATH[=KEY]",
  include as "--include PATH",
  exclude as "--exclude PATTERN",
  out as "--out RECIPE"
}

// What the user chose to copy, by --items, --include and --exclude.
pub data Choices { namings: List<Naming>, requested: List<KeyPath>, excluded: List<Pattern> }

pub fn ExtractOptions.choices(self) -> Choices {
  Choices {
    namings: @items.map(text => parse_naming(text)),
    requested: @include.map(text => parse_path("--include", text)),
    excluded: @exclude.map(text => parse_pattern(text)),
  }
}

// The two parts of PATH[=KEY], as they were typed.
data TypedNaming { path: Str, key: Str? }

fn split_naming(text: Str) -> TypedNaming {
  (path, key) = text.cut('=')
  TypedNaming { path, key }
}

// A bad escape isn't a wrong command line, so it's left for `parse_naming` to refuse.
fn repeats_a_path(items: [Text]) -> Bool {
  paths = items.filter_map(text => key_paths.parse(split_naming(text).path))
  Set.of(paths).size < paths.size
}

fn parse_naming(text: Str) -> Naming {
  typed = split_naming(text)
  Naming {
    path: parse_path("--items", typed.path),
    key: if typed.key is some(given) { parse_path("--items", given) } else { [] },
  }
}

fn parse_path(option: Str, text: Str) -> KeyPath {
  key_paths.parse(text) else fail bad_escape(option, text)
}

fn parse_pattern(text: Str) -> Pattern {
  patterns.parse(text) else fail bad_escape("--exclude", text)
}

fn bad_escape(option: Str, text: Str) -> Failure {
  problem = if text.contains(`\u{`) { "has a bad escape" } else { "ends with a lone backslash" }
  Failure { message: "{option} {text} {problem}" }
}
