pub fn for_test(code: Str) -> Office { Office { code } }
