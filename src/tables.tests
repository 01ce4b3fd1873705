test "only a name that's too long for the table is shortened, and between letters" {
  expect cell("x".repeat(200)) == "x".repeat(200)
  expect cell("x" + "é".repeat(100)) == "x" + "é".repeat(99) + "..."
}
