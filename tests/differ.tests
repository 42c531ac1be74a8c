import ./board { Board, Change, differ }

test "apply goes on past an edit that doesn't fit, and returns it" {
  var board = Board { title: "Lunch" }
  edits: List<Change> = [:add("tea", 2), :retitle("Supper", "Dinner"), :add("tea", 1)]
  expect differ().apply(edit board, edits) == [:retitle("Supper", "Dinner")]
  expect board.title == "Lunch" and board.tally("tea") == 3
}

test "the default checksum tells values apart" {
  lunch = differ().checksum(Board { title: "Lunch" })
  expect lunch == differ().checksum(Board { title: "Lunch" })
  expect lunch != differ().checksum(Board { title: "Lunches" })
}
