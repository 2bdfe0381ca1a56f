// Gives keys numbers, so that a NumberSet can stand for a set of keys.
import ./number_set { NumberSet }

pub type Numbering<K: Key + Copy + Owned> { numbers: Map<K, Size> }
  claim every key: K { (@numbers.get(key) else -1) < @numbers.size }
  claim every a: K, b: K {
    if @numbers.has(a) and @numbers.get(a) == @numbers.get(b) { a == b }
  }

pub fn Numbering.new() -> Numbering<K> { Numbering { numbers: Map() } }

pub fn Numbering.has(self, set: NumberSet, key: K) -> Bool {
  claim result == @holds(set, key)

  @numbers.get(key) is some(number) and set.has(number)
}

// Returns a set with this key too. Other sets go on standing for the same keys.
pub fn Numbering.plus(edit self, set: NumberSet, key: K) -> NumberSet {
  claim every keys: List<K> {
    if (old self).stands_for(set, keys) { @stands_for(result, keys + [key]) }
  }

  claim every other: NumberSet, keys: List<K> {
    if (old self).stands_for(other, keys) { @stands_for(other, keys) }
  }

  set.plus(@numbers.get_or_insert(key, @numbers.size))
}

// The set has the numbers of these keys, and none that a new key could be given.
pub spec fn Numbering.stands_for(self, set: NumberSet, keys: [K]) -> Bool {
  (every key: K { @holds(set, key) == keys.has(key) }) and every number: Size {
    if set.holds(number) { number < @numbers.size }
  }
}

pub spec fn Numbering.holds(self, set: NumberSet, key: K) -> Bool {
  @numbers.get(key) is some(number) and set.holds(number)
}
