import ./changes { apply }
import ./differences
import ./drawn { Draw }
import ./model { contents_by_path }
import ./named_arrays { NamedArray }
import ./patterns
import ./samples { add_tile, by_name, dictionary, inside, tile }
import ./value { Value }

// For snapshots that have no named arrays.
fn filter_of(take idle: List<Value>, take requested: List<KeyPath> = []) -> Filter {
  Filter { churn: Churn(idle), arrays: Map(), requested }
}

// For snapshots that are one array, whose items are named by "id", and in which "a" is new.
fn item_filter_of(take idle: List<Value>, take requested: List<KeyPath> = []) -> Filter {
  var filter = filter_of(idle, requested)
  filter.arrays[[]] = NamedArray { key: ["id"], new_items: Map.of_pairs([("a", :end)]) }
  filter
}

fn window(x: Int) -> Value {
  dictionary([("window", :embedded(:binary, dictionary([("x", :integer(x)), ("zoom", :null)])))])
}

fn moved_and_zoomed() -> Change {
  inside([("window", inside([("x", :set(:integer(9))), ("zoom", :remove)]))])
}

// An idle snapshot of an array, as a dictionary of its items by name.
fn dated(name: Str, date: Int) -> Value {
  dictionary([(name, tile(name, [("date", :integer(date))]))])
}

fn new_tile() -> Change {
  by_name(["id"], [("a", add_tile("a", :end, [("date", :set(:integer(9)))]))])
}

test "a value that changed while idle is left out, and its neighbor isn't" {
  // It's back where it began by the last snapshot.
  filter = filter_of([window(1), window(2), window(1)])
  expect filter.keep(moved_and_zoomed(), []) == inside([("window", inside([("zoom", :remove)]))])
}

test "a request brings back a value, or all that's in a dictionary" {
  request: KeyPath = each(["window", "x"], ["window"])
  filter = filter_of([window(1), window(2)], requested: [request])
  expect filter.keep(moved_and_zoomed(), []) == moved_and_zoomed()
}

test "a request is matched by whole keys" {
  filter = filter_of([window(1), window(2)], requested: [["win"], ["x"]])
  expect filter.reason_to_leave_out(:remove, ["window", "x"]) == :churn
}

test "appearing, disappearing and changing type all count" {
  other = each(dictionary([]), dictionary([("a", :integer(1))]))
  flag = dictionary([("a", :boolean(true))])
  filter = filter_of(each([flag, other], [other, flag]))
  expect filter.reason_to_leave_out(:remove, ["a"]) == :churn
    and filter.reason_to_leave_out(:remove, ["b"]) is none
}

test "removing a dictionary is left out if something in it changed while idle" {
  filter = filter_of([window(1), window(2)])
  expect filter.keep(inside([("window", :remove)]), []) is none
}

test "a removal is kept if the dictionary was only stored another way while idle" {
  entries = dictionary([("k", :integer(1))])
  first = dictionary([("d", :embedded(:xml, entries))])
  second = dictionary([("d", each(:embedded(:binary, entries), entries))])
  removal = inside([("d", :remove)])
  expect filter_of([first, second]).keep(removal, []) == removal
}

test "a value that changed while idle isn't created by a key inside it" {
  first = each(dictionary([("d", :integer(1))]), dictionary([]))
  second = dictionary([("d", each(:integer(2), dictionary([])))])
  change = inside([("d", inside([("k", :set(:integer(1)))]))])
  expect filter_of([first, second]).keep(change, []) is none

  request: KeyPath = each(["d"], ["d", "k"])
  expect filter_of([first, second], requested: [request]).keep(change, []) == change
}

test "a brand-new key isn't churn, though others came and went beside it" {
  idle: List<Value> = [dictionary([("old", :null)]), dictionary([("newer", :null)])]
  expect filter_of(idle).reason_to_leave_out(:remove, ["newest"]) is none
}

test "storage is never churn" (seed: u64) {
  var draw = Draw.new(seed)
  before = draw.file()
  change = differences.between(before, draw.edited(before, 3)) else return
  filter = filter_of([before, draw.restored(before), draw.restored(before)])
  expect filter.keep(change, []) == change
}

test "another machine keeps its own value for whatever changed while idle" (seed: u64) {
  var draw = Draw.new(seed)
  idle = draw.file()
  filter = filter_of([idle, draw.edited(idle, 4)])
  before = draw.edited(idle, 4)
  target = draw.edited(idle, 4)
  change = differences.between(before, draw.edited(before, 3)) else return
  kept = filter.keep(change, []) else return
  applied = apply(kept, target) catch _ { return }  // A conflict changes nothing.

  (first, second) = (contents_by_path(filter.churn.idle[0]), contents_by_path(filter.churn.idle[1]))
  had = contents_by_path(target)
  has = contents_by_path(applied else panic("the root isn't removed"))
  for path in first.keys() + second.keys() {
    if first.get(path) != second.get(path) { expect has.get(path) == had.get(path) }
  }
}

test "a new item goes without the values that churned in it" {
  filter = item_filter_of([dated("a", 1), dated("a", 2)])
  expect filter.keep(new_tile(), []) == by_name(["id"], [("a", add_tile("a", :end))])
  expect filter.keep(by_name(["id"], [("a", :remove)]), []) is none
}

test "an item that came or went while idle is added only if it's requested itself" {
  idle: List<Value> = each([dated("a", 1), dated("b", 1)], [dated("b", 1), dated("a", 1)])
  expect item_filter_of(idle).keep(new_tile(), []) is none
  expect item_filter_of(idle, requested: [["a"]]).keep(new_tile(), []) == new_tile()
  expect item_filter_of(idle, requested: [["a", "date"]]).keep(new_tile(), [])
    == by_name(["id"], [("a", inside([("date", :set(:integer(9)))]))])
}

test "a new item whose name is excluded has a reason of its own, unless it's excluded too" {
  (typed, reason) = each(("a:id", Reason.name_excluded), ("a", Reason.excluded))
  var filter = item_filter_of([dated("a", 1), dated("b", 1)], requested: each([], [["a"]]))
  filter.excluded.push(patterns.parse(typed) else panic("it has no escapes"))
  expect filter.reason_to_leave_out(add_tile("a", :end), ["a"]) == reason
}
