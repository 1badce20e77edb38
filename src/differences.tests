import ./changes { apply }
import ./samples { Sketch, dictionary, inside, real }

test "only the keys that differ are in the change" {
  before =
    dictionary([("same", :null), ("size", :integer(1)), ("gone", dictionary([("a", :null)]))])
  after = dictionary([("size", :integer(2)), ("same", :null), ("new", :null)])
  expect between(before, after)
    == inside([("size", :set(:integer(2))), ("gone", :remove), ("new", :set(:null))])
}

test "a change of type is a change" {
  after = each(Value.integer(1), real(1.0), Value.string("true"))
  expect between(Value.boolean(true), after) == :set(after)
}

test "NaN doesn't differ from itself" {
  nan: Value = :real(0x7ff8_0000_0000_0000)
  expect between(nan, nan) is none
}

test "an edit is found inside an embedded list, even if its format has changed" {
  before: Value = :embedded(:xml, dictionary([("a", :null), ("b", :integer(1))]))
  after: Value = :embedded(:binary, dictionary([("a", :null), ("b", :integer(2))]))
  expect between(before, after) == inside([("b", :set(:integer(2)))], :binary)
}

test "a new dictionary is added key by key, and an array is set whole" {
  list: Value = :array([:null, :null])
  expect between(none, dictionary([("list", list), ("empty", dictionary([]))]))
    == inside([("list", :set(list)), ("empty", inside([]))])
}

test "the change turns BEFORE into AFTER" (first: Sketch, second: Sketch) {
  before = first.value()
  after = second.value()
  match between(before, after) {
    some(change) => expect apply(change, before) == after
    none => expect before == after
  }
}
