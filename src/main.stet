// prefcopy extract BEFORE AFTER [--idle SNAPSHOT]... [--items PATH[=KEY]]... [--include PATH]...
//   [--exclude PATTERN]... [--out RECIPE]
// prefcopy apply RECIPE TARGET --out COPY
import cli
import file_trees
import io
import printf
import system
import ./churn { Churn }
import ./command_line { Choices, Command, ExtractOptions }
import ./copies
import ./extraction { Extraction }
import ./failure { Failure }
import ./filters { Filter }
import ./key_paths
import ./named_arrays
import ./recipes { Recipe }
import ./snapshots { Snapshots }

// **No file is overwritten.** These calls only create what doesn't exist, whole or not at all.
claim never uses files except [
  files.read,
  io.save_new_private,
  file_trees.save_tree_with,
  file_trees.TreeWriter.add_file,
]

claim before file_trees.save_tree_with(_, options, _) { not options.replace_target }

fn extract(before: Path, after: Path, options: ExtractOptions) {
  // **The recipe that's saved and the list that's printed come from one extraction.**
  claim extraction.extract.calls.size <= 1
  claim before Recipe.encode(recipe) {
    last extraction.extract returned extracted and identical(recipe.change, extracted.kept)
  }

  claim before io.save_new_private(_, saved, _) {
    last Recipe.encode returned encoded and saved == encoded
  }

  claim if succeeds and options.out is not none { io.save_new_private returned _ }

  claim if succeeds {
    last extraction.extract returned extracted and io.printed() == joined_lines(extracted.listing())
  }

  choices = options.choices()
  idle = options.idle.map(file => file.path())
  read = snapshots.read(before, after, idle, named_arrays.files_of(choices.namings))
  scope = read.scope
  found = find_changes(read, choices)
  if options.out is some(file) {
    save_recipe(Recipe { scope, change: found.kept }, file.path())
  }

  if idle.is_empty() {
    warn("there are no --idle snapshots, so no churn is left out")
  }

  print_lines(found.listing())
}

// The snapshots' warnings come first, since one of them may explain why a request is refused.
fn find_changes(take read: Snapshots, take choices: Choices) -> Extraction {
  arrays = named_arrays.to_dictionaries(edit read, choices.namings)
  for warning in read.warnings { warn(warning) }

  filter = Filter {
    churn: Churn(read.idle),
    arrays,
    requested: choices.requested,
    excluded: choices.excluded,
  }

  found = extraction.extract(read.before, read.after, filter) catch unmatched {
    fail Failure { message: "--include {key_paths.show(unmatched.path)} matches no change" }
  }

  for warning in found.warnings() { warn(warning) }
  found
}

fn save_recipe(recipe: Recipe, out: Path) {
  contents = recipe.encode() catch refusal {
    fail Failure { message: "the recipe can't be written: {refusal.reason()}" }
  }

  io.save_new_private(out, contents)
}

spec fn joined_lines(lines: [Text]) -> [u8] { lines.flat_map(line => "{line}\n".bytes) }

fn print_lines(lines: [Text]) {
  claim io.printed() == joined_lines(lines)

  for line in lines { Console.print(line) }
}

fn apply(recipe_file: Path, target: Path, out: Path) {
  recipe = recipes.decode(io.read(recipe_file)) catch recipes.BadRecipe(bad) {
    fail Failure { message: "{recipe_file} isn't a recipe: {bad.reason}" }
  }

  copied = copies.write(recipe, target, out)
  for file in copied.files {
    Console.print(printf.replace_control_chars("{file.name}: {file.outcome.text}"))
  }

  for path in copied.skipped { Console.print("skipped: {key_paths.show(path)}") }
}

fn warn(message: Str) { _ = report(0, "warning: {message}") }

// Prints the message on standard error, with any control characters escaped, and returns the code.
fn report(exit_code: u8, message: Str) -> u8 {
  io.report(exit_code, "prefcopy: {system.unquoted_line(message)}")
}

fn run(command: Command) {
  match command {
    :extract(before, after, options) => extract(before.path(), after.path(), options)
    :apply(recipe, target, options) => apply(recipe.path(), target.path(), options.out.path())
  }
}

fn main() -> u8 {
  command = cli.read<Command>("prefcopy") catch e { return cli.report(e) }
  run(command) catch e {
    return match e {
      Failure(failure) => report(1, failure.message)
      io.Error(file_error) => report(1, file_error.unquoted())
    }
  }

  0
}
