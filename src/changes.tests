import ./samples { dictionary, inside }

test "a change sets and removes its keys, and leaves the others" {
  current = dictionary([("size", :integer(1)), ("old", :null), ("flag", :boolean(true))])
  change = inside([("size", :set(:boolean(true))), ("old", :remove), ("absent", :remove)])
  expect apply(change, current) == dictionary([("size", :boolean(true)), ("flag", :boolean(true))])
}

test "a dictionary stays stored the way that it was" {
  change = inside([("a", :set(:null))], [:binary])
  changed = dictionary([("a", :null)])
  expect apply(change, dictionary([])) == changed
  expect apply(change, Value.embedded(:xml, dictionary([]))) == :embedded(:xml, changed)
}

test "a dictionary that's replaced whole stays stored the way that it was" {
  wanted = dictionary([("a", :null)])
  change: Change = :set(each(wanted, :embedded(:binary, wanted)))
  expect apply(change, dictionary([("mine", :null)])) == wanted
  expect apply(change, Value.embedded(:xml, dictionary([]))) == :embedded(:xml, wanted)
}

test "a missing dictionary is created the way that the recipe says" {
  change = inside([("view", inside([("a", :set(:null))], [:binary])), ("empty", inside([]))])
  view: Value = :embedded(:binary, dictionary([("a", :null)]))
  expect apply(change, none) == dictionary([("view", view), ("empty", dictionary([]))])
}

test "a missing dictionary isn't created just to remove from it" {
  expect apply(inside([("view", inside([("a", :remove)]))]), none) is none
}

test "a value that's in the way is reported and not replaced" {
  change = inside([("a", inside([("b", inside([("c", :set(:null))]))]))])
  current = dictionary([("a", dictionary([("b", :string("mine"))]))])
  expect apply(change, current) fails Conflict { path: ["a", "b"], problem: :not_dictionary }
}
