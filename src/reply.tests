test "responses keep their order, and only the last one that shows the board keeps its count" {
  responses: List<Response> = [
    :say("a"),
    :show(["b", "c"], "first count"),
    :show([], "second count"),
    :say("d"),
    :show(["e"], "last count"),
    :say("f"),
  ]
  expect write(responses) == ("", "a\nb\nc\nd\ne\nlast count\nf")
  expect shows_board(responses) and not shows_board(responses[..1])
}

test "a count is left out even if the later board has none" {
  expect write([:show(["a"], "count"), :show(["b"], none)]) == ("", "a\nb")
}

test "what's said before the last new deal goes above the board, without its counts" {
  expect write([:say("a"), :new_deal("b"), :show(["c"], "count"), :new_deal("d"), :say("e")])
    == ("a\nb\nc\n", "d\ne")
  expect write([:show([], "count"), :new_deal("a")]) == ("", "a")
  expect shows_board([:new_deal("a")])
}
