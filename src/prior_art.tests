test "a field that another covers isn't read again" {
  expect widest(["H04L", "G06", "H04", "H04", "H0", "G07", "G06F"]) == ["G06", "G07", "H0"]
}
