fn written(outcomes: [CommandOutcome]) -> LineReply { write(outcomes, () => "BOARD") }

test "outcomes keep their order, and only the last one that shows the board keeps its count" {
  outcomes: List<CommandOutcome> = [
    :tell("a"),
    :show(["b", "c"], "first count"),
    :show([], "second count"),
    :tell("d"),
    :show(["e"], "last count"),
    :tell("f"),
  ]
  expect written(outcomes) == :play_on("BOARD\na\nb\nc\nd\ne\nlast count\nf")
  expect written(outcomes[..1]) == :play_on("a")
}

test "a count is left out even if the later board has none" {
  expect written([:show(["a"], "count"), :show(["b"], none)]) == :play_on("BOARD\na\nb")
}

test "what's said before the last new deal goes above the board, without its counts" {
  expect written([:tell("a"), :new_deal("b"), :show(["c"], "count"), :new_deal("d"), :tell("e")])
    == :play_on("a\nb\nc\nBOARD\nd\ne")
  expect written([:show([], "count"), :new_deal("a")]) == :play_on("BOARD\na")
  expect written([:new_deal("a")]) == :play_on("BOARD\na")
}

test "quitting has last words only if something came before it" {
  expect written([:quit]) == :quit(none)
  expect written([:show(["a"], "count"), :quit]) == :quit("BOARD\na\ncount")
}
