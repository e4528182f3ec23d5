test "a learned word is known however it's capitalized or encoded, but takes no affix" {
  var taught = Learned.new()
  expect taught.add("Zoë's")
  expect taught.has(each("Zoë's", "zoë's", "ZOË’S", "zOe\u{308}'s"))
  expect not taught.has(each("Zoë", "Zoe's", "unZoë's"))
}

test "a word over the quota is refused, and the others are kept" {
  var taught = Learned.new()
  expect taught.add("x".repeat(max_total_size - 3))
  expect not taught.add("four") and not taught.has("four")
  expect taught.add("two") and taught.has("two")
  expect taught.has("x".repeat(max_total_size - 3))
}
