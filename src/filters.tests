import ./changes { apply }
import ./differences
import ./drawn { Draw }
import ./model { contents_by_path }
import ./samples { add_tile, by_name, dictionary, inside, tile }

fn window(x: Int) -> Value {
  dictionary([("window", :embedded(:binary, dictionary([("x", :integer(x)), ("zoom", :null)])))])
}

fn moved_and_zoomed() -> Change {
  inside([("window", inside([("x", :set(:integer(9))), ("zoom", :remove)]))])
}

test "a value that changed while idle is left out, and its neighbor isn't" {
  // It's back where it began by the last snapshot.
  filter = Filter([window(1), window(2), window(1)])
  expect filter.keep(moved_and_zoomed(), []) == inside([("window", inside([("zoom", :remove)]))])
}

test "a request brings back a value, or all that's in a dictionary" {
  request: KeyPath = each(["window", "x"], ["window"])
  filter = Filter([window(1), window(2)], requested: [request])
  expect filter.keep(moved_and_zoomed(), []) == moved_and_zoomed()
}

test "a request is matched by whole keys" {
  filter = Filter([window(1), window(2)], requested: [["win"], ["x"]])
  expect not filter.allows(:remove, ["window", "x"])
}

test "appearing, disappearing and changing type all count" {
  other = each(dictionary([]), dictionary([("a", :integer(1))]))
  flag = dictionary([("a", :boolean(true))])
  filter = Filter(each([flag, other], [other, flag]))
  expect not filter.allows(:remove, ["a"]) and filter.allows(:remove, ["b"])
}

test "removing a dictionary is left out if something in it changed while idle" {
  filter = Filter([window(1), window(2)])
  expect filter.keep(inside([("window", :remove)]), []) is none
}

test "a removal is kept if the dictionary was only stored another way while idle" {
  entries = dictionary([("k", :integer(1))])
  first = dictionary([("d", :embedded(:xml, entries))])
  second = dictionary([("d", each(:embedded(:binary, entries), entries))])
  removal = inside([("d", :remove)])
  expect Filter([first, second]).keep(removal, []) == removal
}

test "a value that changed while idle isn't created by a key inside it" {
  first = each(dictionary([("d", :integer(1))]), dictionary([]))
  second = dictionary([("d", each(:integer(2), dictionary([])))])
  change = inside([("d", inside([("k", :set(:integer(1)))]))])
  expect Filter([first, second]).keep(change, []) is none

  request: KeyPath = each(["d"], ["d", "k"])
  expect Filter([first, second], requested: [request]).keep(change, []) == change
}

test "a brand-new key isn't churn, though others came and went beside it" {
  idle: List<Value> = [dictionary([("old", :null)]), dictionary([("newer", :null)])]
  expect Filter(idle).allows(:remove, ["newest"])
}

test "storage is never churn" (seed: u64) {
  var draw = Draw.new(seed)
  before = draw.file()
  change = differences.between(before, draw.edited(before, 3)) else return
  filter = Filter([before, draw.restored(before), draw.restored(before)])
  expect filter.keep(change, []) == change
}

test "another machine keeps its own value for whatever changed while idle" (seed: u64) {
  var draw = Draw.new(seed)
  idle = draw.file()
  filter = Filter([idle, draw.edited(idle, 4)])
  before = draw.edited(idle, 4)
  target = draw.edited(idle, 4)
  change = differences.between(before, draw.edited(before, 3)) else return
  kept = filter.keep(change, []) else return
  applied = apply(kept, target) catch _ { return }  // A conflict changes nothing.

  (first, second) = (contents_by_path(filter.churn.idle[0]), contents_by_path(filter.churn.idle[1]))
  had = contents_by_path(target)
  has = contents_by_path(applied else panic("the root isn't removed"))
  for path in first.keys() + second.keys() {
    if first.get(path) != second.get(path) { expect has.get(path) == had.get(path) }
  }
}

// An idle snapshot of an array, as a dictionary of its items by name.
fn dated(name: Str, date: Int) -> Value {
  dictionary([(name, tile(name, [("date", :integer(date))]))])
}

fn new_tile() -> Change {
  by_name(["id"], [("a", add_tile("a", :end, [("date", :set(:integer(9)))]))])
}

test "a new item goes without the values that churned in it" {
  filter = Filter([dated("a", 1), dated("a", 2)])
  expect filter.keep(new_tile(), []) == by_name(["id"], [("a", add_tile("a", :end))])
  expect filter.keep(by_name(["id"], [("a", :remove)]), []) is none
}

test "an item that came or went while idle is added only if it's requested itself" {
  idle: List<Value> = each([dated("a", 1), dated("b", 1)], [dated("b", 1), dated("a", 1)])
  expect Filter(idle).keep(new_tile(), []) is none
  expect Filter(idle, requested: [["a"]]).keep(new_tile(), []) == new_tile()
  expect Filter(idle, requested: [["a", "date"]]).keep(new_tile(), [])
    == by_name(["id"], [("a", inside([("date", :set(:integer(9)))]))])
}
