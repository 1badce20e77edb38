import ./samples { add_string, add_tile, by_name, date, dictionary, inside, real }

test "each step is described with its whole path" {
  change = inside([
    ("a:b", inside([("size", :set(:integer(1))), ("old", :remove)], [:binary])),
    ("new", inside([])),
  ])
  expect steps_of(change).map(step => step.describe())
    == [`set a\:b:size to integer 1`, `remove a\:b:old`, "add the dictionary new"]
}

test "a new item is described before its keys" {
  change = inside([
    ("apps", by_name(["id"], [("old", :remove), ("new", add_tile("new", :front))])),
    ("languages", by_name([], [("de", add_string(:end))])),
    ("same", by_name([], [])),
  ])
  expect steps_of(change).map(step => step.describe()) == [
    "remove apps:old",
    "add apps:new at the front",
    `set apps:new:id to "new"`,
    "add languages:de at the end",
  ]
}

test "a key or a string can't break its line or drive the terminal" {
  line = Step { path: ["a\nb\x1b[2J"], change: :set(:string("c\nd\x1b[2J")) }.describe()
  expect not line.has('\n') and not line.has(0x1b)
}

expect summary(:boolean(true)) == "true"
expect summary(real(1.0)) == "real 1"
expect summary(:string("1")) == `"1"`
expect summary(date(86_400.5)) == "date 2001-01-02T00:00:00.500Z"
expect summary(date(F64.infinity())).ends_with(" seconds from 2001")
expect summary(:embedded(:xml, dictionary([("a", :null)]))) == "dictionary of 1 key, stored as xml"
