import ./differences
import ./samples { Sketch, add_string, add_tile, by_name, date, inside, xml }

fn with_change(change: Str) -> List<u8> {
  xml(
    "<dict><key>prefcopy recipe</key><integer>1</integer><key>scope</key><string>file</string>"
      + "<key>change</key>{change}</dict>"
  )
}

test "a recipe that was written by hand is read" {
  contents = with_change(
    "<dict><key>stored as</key><string>binary</string><key>inside</key><dict>"
      + "<key>a</key><dict><key>set</key><true/></dict>"
      + "<key>b</key><dict><key>remove</key><true/></dict></dict></dict>"
  )
  change = inside([("a", :set(:boolean(true))), ("b", :remove)], [:binary])
  expect decode(contents) == Recipe { scope: :file, change }
}

test "a recipe reads back" (scope: Scope, before: Sketch, after: Sketch) {
  recipe = Recipe { scope, change: differences.between(before.value(), after.value()) }
  expect decode(recipe.encode()) == recipe
}

test "a recipe with a value that XML can't hold reads back" {
  recipe = Recipe { scope: :file, change: inside([("a", :set(date(0.25)))], [:xml]) }
  expect decode(recipe.encode()) == recipe
}

test "several layers are an array, the outermost first" {
  contents = with_change(
    "<dict><key>stored as</key><array><string>xml</string><string>binary</string></array>"
      + "<key>inside</key><dict/></dict>"
  )
  recipe = Recipe { scope: :file, change: inside([], [:xml, :binary]) }
  expect decode(contents) == recipe
  expect documents.decode(recipe.encode()) == documents.decode(contents)
}

test "a recipe can't have more layers around a value than a file can" {
  half = List.filled(512, Format.binary)
  recipe = Recipe { scope: :file, change: inside([("a", inside([], half))], half) }
  expect decode(recipe.encode()) == recipe

  deeper = Recipe { scope: :file, change: inside([("a", inside([], half + [:xml]))], half) }
  expect decode(deeper.encode()) fails BadRecipe { reason: "it's nested too deeply" }
}

test "a change that's unclear is refused" {
  change = each(
    "<true/>",
    "<dict/>",
    "<dict><key>remove</key><false/></dict>",
    "<dict><key>set</key><true/><key>remove</key><true/></dict>",
    "<dict><key>inside</key><array/></dict>",
    "<dict><key>inside</key><dict/><key>stored as</key><string>json</string></dict>",
    "<dict><key>inside</key><dict/><key>stored as</key><array><true/></array></dict>",
    "<dict><key>inside</key><dict/><key>stored</key><string>xml</string></dict>",
  )
  expect decode(with_change(change)) fails BadRecipe { .. }
}

test "a key that was pasted in twice is refused, and its first changes aren't dropped" {
  contents = with_change(
    "<dict><key>inside</key><dict>"
      + "<key>view</key><dict><key>inside</key><dict><key>a</key><dict><key>set</key><true/></dict>"
      + "</dict></dict>"
      + "<key>view</key><dict><key>inside</key><dict><key>b</key><dict><key>set</key><true/></dict>"
      + "</dict></dict></dict></dict>"
  )
  expect decode(contents) fails BadRecipe { reason: "the key 'view' is in one dictionary twice" }
}

test "a file that isn't a recipe of this version is refused" {
  newer = with_change("<dict><key>set</key><true/></dict>").replace(">1<", ">2<")
  expect decode(each(concat(["text"]), xml("<dict/>"), xml("<array/>"), newer)) fails BadRecipe {
    ..,
  }
}

test "changes to items read back, in their order" {
  tiles = by_name(
    ["id"],
    [
      ("z", add_tile("z", :front)),
      ("b", :remove),
      ("y", inside([("badge", :set(:null))], [:xml])),
      ("a", :add(:end, [:binary], Map.of_pairs([("id", :set(:string("a")))]))),
    ],
    [:binary],
  )
  recipe = Recipe { scope: :file, change: each(tiles, by_name([], [("de", add_string(:end))])) }
  expect decode(recipe.encode()) == recipe
  expect decode(recipe.encode()).encode() == recipe.encode()
}

fn with_items(items: Str, named_by: Str = "<array/>") -> List<u8> {
  with_change("<dict><key>named by</key>{named_by}<key>items</key><array>{items}</array></dict>")
}

const named_de = "<key>name</key><string>de</string>"
const at_the_end = "<key>add</key><string>end</string>"

test "changes to items that were written by hand are read" {
  expect decode(with_items("<dict>{named_de}{at_the_end}</dict>")).change
    == by_name([], [("de", add_string(:end))])
}

test "changes to items that are unclear are refused" {
  contents = each(
    with_items("<true/>"),
    with_items("<dict>{at_the_end}</dict>"),
    with_items("<dict>{named_de}</dict>"),
    with_items("<dict>{named_de}<key>add</key><string>middle</string></dict>"),
    with_items("<dict>{named_de}{at_the_end}<key>remove</key><true/></dict>"),
    with_items("<dict>{named_de}{at_the_end}<key>inside</key><array/></dict>"),
    with_items("<dict>{named_de}{at_the_end}</dict>".repeat(2)),
    with_items("", "<string>id</string>"),
    with_items("", "<array><true/></array>"),
    with_change("<dict>{at_the_end}<key>inside</key><dict/></dict>"),
  )
  expect decode(contents) fails BadRecipe { .. }
}
