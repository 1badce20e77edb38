import ./changes { apply }
import ./drawn { Draw }
import ./model { plain }
import ./samples { Sketch, dictionary, inside, real }

test "only the keys that differ are in the change" {
  before =
    dictionary([("same", :null), ("size", :integer(1)), ("gone", dictionary([("a", :null)]))])
  after = dictionary([("size", :integer(2)), ("same", :null), ("new", :null)])
  expect between(before, after)
    == inside([("size", :set(:integer(2))), ("gone", :remove), ("new", :set(:null))])
}

test "a change of type is a change" {
  after = each(Value.integer(1), real(1.0), Value.string("true"))
  expect between(Value.boolean(true), after) == :set(after)
}

test "NaN doesn't differ from itself" {
  nan: Value = :real(0x7ff8_0000_0000_0000)
  expect between(nan, nan) is none
}

test "an edit is found inside an embedded list, even if its format has changed" {
  before: Value = :embedded(:xml, dictionary([("a", :null), ("b", :integer(1))]))
  after: Value = :embedded(:binary, dictionary([("a", :null), ("b", :integer(2))]))
  expect between(before, after) == inside([("b", :set(:integer(2)))], [:binary])
}

test "a new dictionary is added key by key, and an array is set whole" {
  list: Value = :array([:null, :null])
  expect between(none, dictionary([("list", list), ("empty", dictionary([]))]))
    == inside([("list", :set(list)), ("empty", inside([]))])
}

test "the change turns BEFORE into AFTER" (first: Sketch, second: Sketch) {
  before = first.value()
  after = second.value()
  match between(before, after) {
    some(change) => expect apply(change, before) == after
    none => expect before == after
  }
}

test "an array hasn't changed if a dictionary in it is only stored another way" {
  item = dictionary([("k", :integer(1))])
  before = dictionary([("l", :array([:embedded(:xml, item)]))])
  after = dictionary([("l", :array([each(:embedded(:binary, item), item)]))])
  expect between(before, after) is none
}

test "storage is never a change" (seed: u64) {
  var draw = Draw.new(seed)
  before = draw.file()
  expect between(before, draw.restored(before)) is none
}

test "the change gives BEFORE the contents of AFTER, however each is stored" (seed: u64) {
  var draw = Draw.new(seed)
  before = draw.file()
  after = draw.edited(before, 5)
  changed: Value? = if between(before, after) is some(change) {
    apply(change, before)
  } else {
    before
  }

  expect changed.map(value => plain(value)) == plain(after)
}
