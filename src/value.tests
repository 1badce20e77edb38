import ./drawn { Draw }
import ./model { plain }
import ./samples { dictionary, real }

test "true, 1 and 1.0 differ, however deep they are" {
  other = each(Value.integer(1), real(1.0))
  expect not is_same(
    Value.array([:embedded(:xml, dictionary([("k", :boolean(true))]))]),
    Value.array([:embedded(:xml, dictionary([("k", other)]))]),
  )
}

test "only a dictionary is the same inline as it is in bytes" {
  list: Value = :array([:null])
  expect is_same(dictionary([]), Value.embedded(:xml, dictionary([])))
  expect is_same(Value.embedded(:binary, list), Value.embedded(:xml, list))
  expect not is_same(list, Value.embedded(:xml, list))
}

test "values are the same exactly when their plain forms are equal" (seed: u64) {
  var draw = Draw.new(seed)
  first = draw.file()
  second = draw.edited(first, 20)
  expect is_same(first, second) == (plain(first) == plain(second))
}
