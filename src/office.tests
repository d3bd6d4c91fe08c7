pub fn for_test(code: Str) -> Office { Office { code } }

// The claims about other offices' records use `is_filed_at` too, so they'd share a mistake in it.
test "an office is permitted only the ids that begin with both of its letters" {
  codes = ["EP", "ES", "JP", "PE", "EE"]
  (caller, owner, number) = (each(codes), each(codes), each("1", "EP1"))
  if caller == owner {
    expect for_test(caller).permit("{owner}{number}") succeeds
  } else {
    expect for_test(caller).permit("{owner}{number}") fails error.Error { status: 403, .. }
  }
}
