import ./differences
import ./samples { Sketch, date, inside, xml }

fn with_change(change: Str) -> List<u8> {
  xml(
    "<dict><key>prefcopy recipe</key><integer>1</integer><key>scope</key><string>file</string>"
      + "<key>change</key>{change}</dict>"
  )
}

test "a recipe that was written by hand is read" {
  contents = with_change(
    "<dict><key>stored as</key><string>binary</string><key>inside</key><dict>"
      + "<key>a</key><dict><key>set</key><true/></dict>"
      + "<key>b</key><dict><key>remove</key><true/></dict></dict></dict>"
  )
  change = inside([("a", :set(:boolean(true))), ("b", :remove)], :binary)
  expect decode(contents) == Recipe { scope: :file, change }
}

test "a recipe reads back" (scope: Scope, before: Sketch, after: Sketch) {
  recipe = Recipe { scope, change: differences.between(before.value(), after.value()) }
  expect decode(recipe.encode()) == recipe
}

test "so does one with a value that XML can't hold" {
  recipe = Recipe { scope: :file, change: inside([("a", :set(date(0.25)))], :xml) }
  expect decode(recipe.encode()) == recipe
}

test "a change that's unclear is refused" {
  change = each(
    "<true/>",
    "<dict/>",
    "<dict><key>remove</key><false/></dict>",
    "<dict><key>set</key><true/><key>remove</key><true/></dict>",
    "<dict><key>inside</key><array/></dict>",
    "<dict><key>inside</key><dict/><key>stored as</key><string>json</string></dict>",
    "<dict><key>inside</key><dict/><key>stored</key><string>xml</string></dict>",
  )
  expect decode(with_change(change)) fails BadRecipe { .. }
}

test "a key that was pasted in twice is refused, and its first changes aren't dropped" {
  contents = with_change(
    "<dict><key>inside</key><dict>"
      + "<key>view</key><dict><key>inside</key><dict><key>a</key><dict><key>set</key><true/></dict>"
      + "</dict></dict>"
      + "<key>view</key><dict><key>inside</key><dict><key>b</key><dict><key>set</key><true/></dict>"
      + "</dict></dict></dict></dict>"
  )
  expect decode(contents) fails BadRecipe { reason: "the key 'view' is in one dictionary twice" }
}

test "other files and other versions are refused" {
  newer = with_change("<dict><key>set</key><true/></dict>").replace(">1<", ">2<")
  expect decode(each(concat(["text"]), xml("<dict/>"), xml("<array/>"), newer)) fails BadRecipe {
    ..,
  }
}
