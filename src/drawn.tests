// Draws values that resemble each other, as the snapshots of one machine do. Two values that are
// generated separately seldom share a nested key.
import random
import ./documents
import ./samples { date, real }
import ./value { Format, KeyPath, Value, in_layers }

pub type Draw { rng: random.Rng }

pub fn Draw.new(seed: u64) -> Draw { Draw { rng: random.new(seed) } }

pub fn Draw.one_in(edit self, count: Size) -> Bool { @rng.below(count) == 0 }

const keys: List<Text> = ["a", "b", "c"]

// The keys of a pattern, each of which is plain or is a lone star.
pub fn Draw.pattern(edit self) -> KeyPath {
  choices = keys + ["*"]
  size = 1 + @rng.below(3)
  List.filled_by(size, _ => copy choices[@rng.below(choices.size)])
}

// The outermost value of a file, which is usually a dictionary.
pub fn Draw.file(edit self) -> Value {
  root = if @one_in(12) { @array(3) } else { @dictionary(3) }
  :embedded(@format(), if @one_in(8) { @stored(root) } else { root })
}

// Encodes a value that `Draw.file` or `Draw.edited` returned.
pub fn bytes_of(file: Value) -> List<u8> {
  :embedded(format, root) = file else panic("a file is drawn as an embedded list")
  documents.encode(format, root, none)
}

fn Draw.value(edit self, depth: Int) -> Value {
  if depth <= 0 { return @leaf() }
  match @rng.below(10) {
    0..=3 => @stored(@dictionary(depth))
    4 | 5 => @array(depth)
    6 => :embedded(@format(), @value(depth - 1))
    else => @leaf()
  }
}

fn Draw.leaf(edit self) -> Value {
  look_alikes: List<Value> = [:boolean(true), :integer(1), real(1.0), :string("1"), :bytes(['1'])]
  beyond_xml: List<Value> = [:uid(1), :string("1\r"), date(0.5)]
  choices = if @one_in(6) { beyond_xml } else { look_alikes }
  choices[@rng.below(choices.size)]
}

fn Draw.array(edit self, depth: Int) -> Value {
  size = @rng.below(3)
  :array(List.filled_by(size, _ => @value(depth - 1)))
}

fn Draw.dictionary(edit self, depth: Int) -> Value {
  var entries = Map<Text, Value>()
  for key in keys {
    if not @one_in(3) { entries[key] = @value(depth - 1) }
  }

  :dictionary(entries)
}

fn Draw.format(edit self) -> Format {
  if @one_in(2) { :xml } else { :binary }
}

// Leaves the value inline, or encodes it up to three times.
fn Draw.stored(edit self, take value: Value) -> Value {
  layer_counts = [0, 0, 0, 1, 1, 1, 1, 2, 2, 3]
  count = layer_counts[@rng.below(layer_counts.size)]
  in_layers(List.filled_by(count, _ => @format()), value)
}

// Sets, adds or removes about one value in `rarity`, at any depth, and stores the rest another way.
pub fn Draw.edited(edit self, file: Value, rarity: Size) -> Value {
  @restored(@with_edits(file, rarity))
}

fn Draw.with_edits(edit self, value: Value, rarity: Size) -> Value {
  match value {
    :embedded(format, root) => :embedded(format, @with_edits(root, rarity))
    :array(items) => :array(items.map(item => {
      if @one_in(rarity) { @value(1) } else { @with_edits(item, rarity) }
    }))
    :dictionary(entries) => {
      var edited = Map<Text, Value>()
      for key in keys {
        if @one_in(rarity) {
          if not @one_in(3) { edited[key] = @value(2) }
        } else if entries.get(key) is some(child) {
          edited[key] = @with_edits(child, rarity)
        }
      }

      :dictionary(edited)
    }
    else => value
  }
}

// Keeps all the contents, but draws each list's format and each dictionary's storage and order.
pub fn Draw.restored(edit self, value: Value) -> Value {
  match value {
    :embedded(_, root) => :embedded(@format(), @restored(root))
    :array(items) => :array(items.map(item => @restored_child(item)))
    :dictionary(entries) => {
      var order = entries.keys()
      @rng.shuffle(edit order)
      :dictionary(Map.of_pairs(order.map(key => (copy key, @restored_child(entries[key])))))
    }
    else => value
  }
}

fn Draw.restored_child(edit self, child: Value) -> Value {
  var root = child
  while root is :embedded(_, inner) { root = copy inner }
  if root is not :dictionary(_) { return @restored(child) }

  restored = @restored(root)
  @stored(restored)
}
