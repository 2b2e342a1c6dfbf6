test "responses keep their order, and only the last one that shows the board keeps its count" {
  responses: List<Response> = [
    :say("a"),
    :show(["b", "c"], "first count"),
    :show([], "second count"),
    :say("d"),
    :show(["e"], "last count"),
    :say("f"),
  ]
  expect write(responses) == "a\nb\nc\nd\ne\nlast count\nf"
  expect shows_board(responses) and not shows_board(responses[..1])
}

test "a count is left out even if the later board has none" {
  expect write([:show(["a"], "count"), :show(["b"], none)]) == "a\nb"
}
