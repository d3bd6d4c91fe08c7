// Compares owners quickly, by remembering the keys of their names.
import system
import ./owner_names { are_two_owners, owner_key }
import ./ownership { Owner }

// About the most that a matcher needs to remember one name and its key.
const bytes_per_name = 1_500

// Compares owners for many citations. It remembers the keys of the names that it has met, since a
// long name's key takes far longer to work out than the rest of a ruling.
pub type OwnerMatcher { max_bytes: Int, keys: Map<Text, Text> = Map() }
  claim every name, key in @keys { owner_key(name) returns _ and key == owner_key(name) }

// It forgets what it has met whenever that could take more than `max_bytes`.
pub fn OwnerMatcher.new(max_bytes: Int = system.no_limit) -> OwnerMatcher {
  OwnerMatcher { max_bytes }
}

fn OwnerMatcher.key_of(edit self, name: Str) -> Text {
  claim owner_key(name) returns _ and result == owner_key(name)

  if @keys.get(name) is some(key) { return key }
  if @keys.size >= @max_bytes / bytes_per_name { @keys.clear() }
  key = owner_key(name)
  @keys[name] = key
  key
}

pub fn OwnerMatcher.have_one_in_common(edit self, some_names: [Owner], others: [Owner]) -> Bool {
  claim result == any first in some_names {
    any second in others { not are_two_owners(first, second) }
  }

  var keys = Set<Text>()
  for done, name in others {
    invariant every second in others[..done] { owner_key(second) returns _ }
    invariant every key: Text {
      keys.has(key) == any second in others[..done] { key == owner_key(second) }
    }

    keys.put(@key_of(name))
  }

  for done, name in some_names {
    invariant every first in some_names[..done] {
      owner_key(first) returns _ and not keys.has(owner_key(first))
    }

    if keys.has(@key_of(name)) { return true }
  }

  false
}
