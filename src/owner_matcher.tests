test "a matcher that has to forget names stays small, and gives the same answers" {
  var matcher = OwnerMatcher.for_startup(memory_limit: 3 * 12_000)
  for a in 0..6 {
    for b in 0..6 {
      expect matcher.have_one_in_common(["Dent", "Café {a}"], ["CAFE {b}", "Bolt"]) == (a == b)
      expect matcher.keys.size <= 3
    }
  }
}
