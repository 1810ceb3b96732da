// A set of keys in order, which can be read from any point.
import sorted { SortedMap, lt }

pub type Index<K: Key + Ordered> { keys: SortedMap<K, ()> }
  claim @keys.is_valid()

pub spec fn Index.has<K: Key + Ordered>(self, key: K) -> Bool { @keys.has(key) }

pub fn Index.new<K: Key + Ordered>() -> Index<K> {
  claim every key: K { not result.has(key) }

  Index { keys: SortedMap() }
}

pub fn Index.add<K: Key + Ordered>(edit self, take key: K) {
  claim every other: K { @has(other) == (other == old key or (old self).has(other)) }

  _ = @keys.put(key, ())
}

pub fn Index.remove<K: Key + Ordered>(edit self, key: K) {
  claim every other: K { @has(other) == (other != key and (old self).has(other)) }

  _ = @keys.remove(key)
}

pub fn Index.first<K: Key + Ordered + Copy>(self) -> K? {
  claim if result is some(found) { @has(found) }
  claim every key: K {
    not @has(key) or (result is some(found) and not lt(key, found))
  }

  @keys.first()?.key
}

// The first key that isn't below `low`.
pub fn Index.first_from<K: Key + Ordered + Copy>(self, low: K) -> K? {
  claim if result is some(found) { @has(found) and not lt(found, low) }
  claim every key: K {
    not @has(key) or lt(key, low) or (result is some(found) and not lt(key, found))
  }

  var rest = @keys.iter().at_least(low)
  rest.next()?.key
}
