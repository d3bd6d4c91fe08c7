fn page_from(from: Str) -> (List<Int>, Text?) {
  page = Pager { from, limit: 2 }.select([10, 20, 30, 40], n => n)
  (page.items, page.next)
}

test "a list is cut into pages" {
  expect page_from(each("", "-1", "x")) == ([10, 20], some("2"))
  expect page_from("2") == ([30, 40], none)
  expect page_from(each("4", "9223372036854775807")).0.is_empty()
}
