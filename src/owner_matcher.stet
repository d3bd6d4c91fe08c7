// Compares owners quickly, by remembering the keys of their names.
import system
import ./owner_names { are_two_owners, owner_key }
import ./ownership { Owner }

// Compares owners for many citations. It remembers the keys of the names that it has met, since a
// long name's key takes far longer to work out than the rest of a ruling. Once it has `max_names`,
// it forgets them all.
pub type OwnerMatcher { max_names: Int, keys: Map<Text, Text> = Map() }
  claim every name, key in @keys { owner_key(name) returns _ and key == owner_key(name) }

// For one change to the store. It remembers every name.
pub fn OwnerMatcher.new() -> OwnerMatcher { OwnerMatcher { max_names: system.no_limit } }

// A start meets the owners of every stored citation. A server that's full has a quarter of its
// memory left, and still has to start, so this takes at most half of that quarter. That comes to
// one name for each 12 KB of the limit.
pub fn OwnerMatcher.for_startup(memory_limit: Int) -> OwnerMatcher {
  spare_bytes = memory_limit / 4
  bytes_per_name = 1_500  // about the most that a name and its key take
  OwnerMatcher { max_names: spare_bytes / 2 / bytes_per_name }
}

fn OwnerMatcher.key_of(edit self, name: Str) -> Text {
  claim owner_key(name) returns _ and result == owner_key(name)

  if @keys.get(name) is some(key) { return key }
  if @keys.size >= @max_names { @keys.clear() }
  key = owner_key(name)
  @keys[name] = key
  key
}

pub fn OwnerMatcher.have_one_in_common(edit self, some_names: [Owner], others: [Owner]) -> Bool {
  claim result == any first in some_names {
    any second in others { not are_two_owners(first, second) }
  }

  var keys = Set<Text>()
  for done, name in others {
    invariant every second in others[..done] { owner_key(second) returns _ }
    invariant every key: Text {
      keys.has(key) == any second in others[..done] { key == owner_key(second) }
    }

    keys.put(@key_of(name))
  }

  for name in some_names {
    if keys.has(@key_of(name)) { return true }
  }

  false
}
