// These tests are about the bytes that a user gets, and call the real plistlib.
import ./differences
import ./drawn { Draw }
import ./model { plain, starts_with }
import ./plists { Document, Plists }
import ./recipes
import ./samples { add_tile, by_name, dictionary, inside, tile }
import ./value { Format, KeyPath }

// Is it a value that XML can hold, as far as those that are drawn go?
fn fits_xml(closed: Value) -> Bool {
  match closed {
    :array(items) => items.all(item => fits_xml(item))
    :dictionary(entries) => entries.all((_, child) => fits_xml(child))
    :uid(_) | :date(_) => false
    :string(text) => not text.has('\r')
    else => true
  }
}

// Turns embedded lists into bytes without the program's help. Each XML one ends with a comment,
// which is lost if it's written again.
fn closed(value: Value) -> Value {
  match value {
    :embedded(format, root) => {
      inner = closed(root)
      if format is :xml and fits_xml(inner) {
        :bytes(concat([Plists.write(Document { format, root: inner }), "<!-- as it was -->"]))
      } else {
        :bytes(Plists.write(Document { format: :binary, root: inner }))
      }
    }
    :array(items) => :array(items.map(item => closed(item)))
    :dictionary(entries) => {
      :dictionary(Map.of_pairs(entries.map((key, child) => (copy key, closed(child)))))
    }
    else => value
  }
}

fn file_of(value: Value) -> List<u8> {
  :bytes(contents) = closed(value) else panic("a file is an embedded list")
  contents
}

fn opened(stored: Value) -> Document? {
  :bytes(contents) = stored else return none
  Plists.parse(contents) catch _ { none }
}

// The lists that a value is stored in, the outermost first.
fn layers(stored: Value) -> List<Document> {
  document = opened(stored) else return []
  [document] + layers(document.root)
}

fn fully_opened(stored: Value) -> Value { layers(stored).last()?.root else stored }

// Lists each value by its path just as it's stored, so an embedded list is its exact bytes.
fn stored_by_path(stored: Value, path: KeyPath = []) -> Map<KeyPath, Value> {
  var found = Map.of_pairs([(path, stored)])
  if fully_opened(stored) is :dictionary(entries) {
    for key, child in entries {
      for below, value in stored_by_path(child, path + [key]) { found[below] = value }
    }
  }

  found
}

// A recipe, as it's read back from its file, and a target that resembles its snapshots.
data Case { change: Change, target: List<u8> }

// A test gets only a few hundred seeds, which is too few to reach the rarer shapes.
fn drawn_cases(seed: u64) -> List<Case> {
  var draw = Draw.new(seed), cases = List<Case>()
  while cases.size < 8 {
    if drawn_case(edit draw) is some(case) { cases.push(case) }
  }

  cases
}

// Returns none if nothing was edited, or if the recipe doesn't fit the target.
fn drawn_case(edit draw: Draw) -> Case? {
  drawn = draw.file()
  before = documents.decode(file_of(drawn))
  after = documents.decode(file_of(draw.edited(drawn, 5)))
  saved = Recipe { scope: :file, change: differences.between(before, after) }.encode()
  change = try recipes.decode(saved).change
  target = file_of(draw.edited(drawn, 10))
  _ = changes.apply(change, documents.decode(target)) catch Conflict(_) { return none }
  Case { change, target }
}

fn applied(change: Change, target: [u8]) -> FileCopy {
  changed_copy(change, target, "target").0 else panic("a file that exists has a copy")
}

test "applying twice gives the same bytes as applying once" (seed: u64) {
  set_time_limit(120s)
  for case in drawn_cases(seed) {
    once = applied(case.change, case.target)
    expect applied(case.change, once.contents) == FileCopy { ..once, outcome: :unchanged }
  }
}

test "the copy has each step's value, and every untouched one exactly as it was stored" (
  seed: u64,
) {
  set_time_limit(120s)
  for case in drawn_cases(seed) {
    copied = applied(case.change, case.target).contents
    steps = model.steps_in(case.change)
    (had, has) = (stored_by_path(:bytes(case.target)), stored_by_path(:bytes(copied)))
    for path in had.keys() + has.keys() {
      if not steps.any(step => starts_with(path, step.path) or starts_with(step.path, path)) {
        expect has.get(path) == had.get(path)
      }
    }

    for step in steps {
      if step.change is :set(wanted) {
        expect plain(model.stored_value(documents.decode(copied), step.path)) == plain(wanted)
      } else {
        expect has.has(step.path) == (step.change is not :remove)
      }
    }
  }
}

fn is_dictionary(stored: Value) -> Bool { fully_opened(stored) is :dictionary(_) }

test "what the target has stays stored its way, unless XML can't hold it" (seed: u64) {
  set_time_limit(120s)
  for case in drawn_cases(seed) {
    has = stored_by_path(:bytes(applied(case.change, case.target).contents))
    steps = model.steps_in(case.change)
    for path, had in stored_by_path(:bytes(case.target)) {
      // What's inside a value that's set whole comes from AFTER.
      if steps.any(
        step => step.change is :set(_) and step.path != path and starts_with(path, step.path)
      ) {
        continue
      }

      now = has.get(path) else continue
      if is_dictionary(had) and is_dictionary(now) {
        (had_layers, has_layers) = (layers(had), layers(now))
        expect has_layers.size == had_layers.size
        for at, layer in has_layers {
          expect layer.format
            == if fits_xml(layer.root) { had_layers[at].format } else { Format.binary }
        }
      }

      if opened(had) is some(was) and opened(now) is some(document) {
        expect document.format == if fits_xml(document.root) { was.format } else { Format.binary }
      }
    }
  }
}

test "a value that XML can't hold turns only its own list into binary" {
  sibling: Value = :array([:integer(1), :embedded(:xml, :embedded(:xml, :boolean(true)))])
  inner = dictionary([("flag", :boolean(true)), ("sibling", sibling)])
  target = file_of(:embedded(:xml, dictionary([("inner", :embedded(:xml, inner))])))
  change = inside([("inner", inside([("id", :set(:uid(1)))]))])
  has = stored_by_path(:bytes(applied(change, target).contents))
  expect opened(has[[]])?.format == :xml and opened(has[["inner"]])?.format == :binary
  expect has[["inner", "flag"]] == :boolean(true) and has[["inner", "sibling"]] == closed(sibling)
}

test "a file that's set whole keeps the target's format" {
  change: Change = :set(:embedded(:binary, :array([:integer(2)])))
  copied = applied(change, file_of(:embedded(:xml, :array([]))))
  expect documents.decode(copied.contents) == :embedded(:xml, :array([:integer(2)]))
}

test "a list isn't turned into a keyed archive, which a second run couldn't look inside" {
  change = inside([("d", inside([("$archiver", :set(:string("x")))]))])
  target = file_of(:embedded(:xml, dictionary([("d", :embedded(:binary, dictionary([])))])))
  expect applied(change, target) fails Failure {
    message: "target: its copy can't be written: the key $archiver would make it a keyed archive",
  }
}

test "items that are pushed along keep their stored bytes and the order of their keys" {
  blob: Value = :embedded(:xml, dictionary([("k", :boolean(true))]))
  unnamed = dictionary([("z", blob), ("id", :integer(1))])
  archive = Value.embedded(:xml, tile("changed", [("$archiver", :string("x"))]))
  others: List<Value> = [
    archive,
    unnamed,
    :embedded(:xml, tile("twin")),
    :embedded(:xml, :embedded(:xml, tile("layered", [("z", blob)]))),
    tile("twin", [("z", blob)]),
    blob,
  ]
  (is_added, in_bytes) = (each(false, true), each(false, true))
  first: Change = if is_added { add_tile("first", :front) } else { :remove }
  front: List<Value> = if is_added { [tile("first")] } else { [] }
  gone: List<Value> = if is_added { [] } else { [tile("first")] }

  had: Value = :array(gone + others + [dictionary([("z", blob), ("id", :string("changed"))])])
  stored: Value = if in_bytes { :embedded(:binary, had) } else { had }
  target = file_of(:embedded(:binary, dictionary([("list", stored)])))
  change = by_name(["id"], [("first", first), ("changed", inside([("n", :set(:integer(1)))]))])
  copied = applied(inside([("list", change)]), target).contents

  changed = dictionary([("z", blob), ("id", :string("changed")), ("n", :integer(1))])
  has: Value = :array(front + others + [changed])
  expected: Value = if in_bytes { :embedded(:binary, has) } else { has }
  expect copied == file_of(:embedded(:binary, dictionary([("list", expected)])))
}
