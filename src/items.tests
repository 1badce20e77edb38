import ./changes { Problem }
import ./samples { add_string, add_tile, by_name, dictionary, inside, strings, tile }

test "new items go to the front or the end, in the recipe's order" {
  change = by_name(
    [],
    [
      ("z", add_string(:front)),
      ("y", add_string(:end)),
      ("gone", :remove),
      ("absent", :remove),
      ("b", add_string(:front)),
      ("had", add_string(:front)),
      ("a", add_string(:end)),
    ],
  )
  expect changes.apply(change, strings(["mine", "gone", "had"]))
    == strings(["z", "b", "mine", "had", "y", "a"])
}

test "an item that's there already gets its values key by key, and the others are left alone" {
  others: List<Value> = [
    tile("twin"),
    :boolean(true),
    dictionary([("id", :integer(1))]),
    tile("twin"),
  ]
  current: Value = :array(others + [tile("a", [("own", :null), ("n", :boolean(true))])] + others)
  number: List<(Text, Change)> = [("n", :set(:integer(1)))]
  change = by_name(["id"], [("a", each(add_tile("a", :front, number), inside(number)))])
  expect changes.apply(change, current)
    == :array(others + [tile("a", [("own", :null), ("n", :integer(1))])] + others)
}

test "only an add creates an item, or the array and what leads to it" {
  change = by_name(["id"], [("a", each(inside([("n", :set(:null))]), :set(tile("a")), :remove))])
  expect changes.apply(change, Value.array([])) == :array([])
  expect changes.apply(inside([("list", change)]), none) is none
}

test "a new array is stored as the recipe says, and an existing one as it was" {
  change = by_name([], [("a", add_string(:end))], [:binary])
  expect changes.apply(change, none) == :embedded(:binary, strings(["a"]))
  expect changes.apply(change, strings([])) == strings(["a"])
  expect changes.apply(change, Value.embedded(:xml, strings([]))) == :embedded(:xml, strings(["a"]))
}

fn conflict(change: Change, current: Value?) -> (List<Text>, Problem)? {
  _ = changes.apply(change, current) catch e { return (e.path, e.problem) }
  none
}

test "something else in the array's place is refused, and so is a name that's there twice" {
  change = by_name([], [("a", each(add_string(:end), :remove))])
  expect conflict(change, each(dictionary([]), :string("a"))) == ([], :not_array)
  expect conflict(change, strings(["a", "b", "a"])) == (["a"], :repeated_name)
}

test "a conflict inside an item has the item's name in its path" {
  change = by_name(["id"], [("a", inside([("d", inside([("k", :remove)]))]))])
  expect conflict(change, Value.array([tile("a", [("d", :null)])])) == (["a", "d"], :not_dictionary)
}

test "a change that leaves an item without its name is refused, whatever the target has" {
  change = each(
    inside([
      ("tile", inside([("id", each(:set(:string("b")), :set(:null), :remove, inside([])))])),
    ]),
    inside([("tile", each(:remove, :set(tile("b")), by_name([], [])))]),
    :set(tile("a")),
    add_string(:end),
    :add(:end, [], Map.of_pairs([("tile", inside([("date", :set(:null))]))])),
  )
  current: Value = :array(each([], [dictionary([("tile", tile("a"))])]))
  expect conflict(by_name(["tile", "id"], [("a", change)]), current) == (["a"], :renamed)
}

test "a change to a string that's its own name is refused" {
  change = each(:set(:string("b")), inside([]), add_tile("a", :end))
  expect conflict(by_name([], [("a", change)]), strings(["a"])) == (["a"], :renamed)
}

test "a name can be set to what it is" {
  change = inside([("tile", each(:set(tile("a")), inside([("id", :set(:string("a")))])))])
  current: Value = :array([dictionary([("tile", tile("a"))])])
  expect changes.apply(by_name(["tile", "id"], [("a", change)]), current) == current
}
