// Short ways to write values in tests.
import ./changes { Change, Place }
import ./value { Format, KeyPath, Layers, Value }

pub fn dictionary(take entries: List<(Text, Value)>) -> Value { :dictionary(Map.of_pairs(entries)) }
pub fn real(number: F64) -> Value { :real(number.bits()) }
pub fn date(seconds: F64) -> Value { :date(seconds.bits()) }
pub fn xml(body: Str) -> List<u8> { concat(["<plist>{body}</plist>"]) }

pub fn inside(take changes: List<(Text, Change)>, take layers: Layers = []) -> Change {
  :inside(layers, Map.of_pairs(changes))
}

pub fn strings(texts: [Str]) -> Value { :array(texts.map(text => Value.string(text))) }

pub fn numbers(entries: [(Text, Int)]) -> Value {
  dictionary(entries.map(((key, number)) => (copy key, Value.integer(number))))
}

// An item whose name is at the key "id".
pub fn tile(name: Str, take others: List<(Text, Value)> = []) -> Value {
  dictionary([("id", :string(name))] + others)
}

pub fn by_name(
  take key: KeyPath,
  take changes: List<(Text, Change)>,
  take layers: Layers = [],
) -> Change {
  :items(layers, key, Map.of_pairs(changes))
}

pub fn add_string(place: Place) -> Change { :add(place, [], Map()) }

pub fn add_tile(name: Str, place: Place, take others: List<(Text, Change)> = []) -> Change {
  :add(place, [], Map.of_pairs([("id", :set(:string(name)))] + others))
}

// A generated value with few keys and leaves, so that two of them often overlap.
pub type Key = a | b | c
pub type Sketch = yes | one | one_point_zero | list(List<Bool>) | group(List<(Key, Sketch)>)

// The dictionaries under the key b are stored as bytes.
pub fn Sketch.value(self, format: Format? = none) -> Value {
  match self {
    :yes => :boolean(true)
    :one => :integer(1)
    :one_point_zero => real(1.0)
    :list(items) => :array(items.map(item => Value.boolean(item)))
    :group(pairs) => {
      var entries = Map<Text, Value>()
      for (key, child) in pairs {
        entries[key.name] = child.value(if key is :b { :binary } else { none })
      }

      if format is some(chosen) {
        :embedded(chosen, :dictionary(entries))
      } else {
        :dictionary(entries)
      }
    }
  }
}
