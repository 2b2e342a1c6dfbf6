// These tests run the real main on a simulated machine.
import server/scenarios { becomes_true, run_command, start_command }

const readme: Str = embed "../README.md"

fn with_game(scene: fn()) { scenarios.run(main, autostart: false, scene) }

test "each line is answered as it's typed, in whole lines" with scenarios {
  with_game(() => {
    process = start_command("--level easy --deal 1")
    expect becomes_true(1s, () => process.stdout().ends_with("type help.\n"))
    process.type_bytes([0xff, '\r', '\n'])
    expect becomes_true(1s, () => process.stdout().ends_with("to see the commands.\n"))
    process.type_text("quit\n")
    expect process.wait_for_exit(1s) == 0
  })
}

test "the end of the input ends the game, and a last line needs no line ending" with scenarios {
  with_game(() => {
    ended = run_command("-l easy", input: "look")
    expect ended.exit_code == 0 and ended.stdout.ends_with("0 of 2 coconuts accepted.\n")
  })
}

test "quit prints the reply so far, and nothing if there's none" with scenarios {
  with_game(() => {
    opening = run_command("-l easy -d 3").stdout
    expect run_command("-l easy -d 3", input: " ; quit; hint\nlook\n").stdout == opening
    played = run_command("-l easy -d 3", input: "hint; quit; hint\nlook\n")
    expect played.exit_code == 0
    expect played.stdout == "{opening}Save the 26c for A, which needs it.\n"
  })
}

test "a wrong option exits with 2" with scenarios {
  with_game(() => {
    for arguments in ["--level brutal", "--deal -1", "--deal x"] {
      expect run_command(arguments).exit_code == 2
    }

    refused = run_command("--level brutal")
    expect refused.stdout == "" and refused.stderr.contains("level")
  })
}

test "new with no number draws a deal at the same level" with scenarios {
  with_game(() => {
    played = run_command("-l easy -d 0", input: "new\n")
    expect played.stdout.count("=== easy deal ") == 2 and played.stdout.count("deal 0 ") == 1
  })
}

// The heading of each board that was shown.
fn headings(output: Str) -> List<Text> {
  output.lines().filter(line => line.starts_with("===")).map(line => Text(line))
}

test "with no options, each run draws its own normal deal, and so does each new" with scenarios {
  with_game(() => {
    var shown = List<Text>()
    for _ in 0..2 {
      shown.append(headings(run_command("", input: "new\nnew\n").stdout))
    }

    expect shown.all(heading => heading.starts_with("=== normal deal "))
    expect Set.of(shown).size == 6
  })
}

// The part of the README under this heading.
fn readme_section(heading: Str) -> Text {
  (_, some(rest)) = readme.cut_text("\n## {heading}\n") else panic("the README has {heading}")
  rest.cut_text("\n## ").0
}

// The parts of a text that stand between pairs of this mark.
fn enclosed(text: Str, mark: Str) -> List<Text> {
  parts = text.split_text(mark).list()
  List.filled_by(parts.size / 2, i => Text(parts[2 * i + 1]))
}

test "the README's deal runs as shown, line by line, to its finish" with scenarios {
  blocks = enclosed(readme_section("Playing a deal"), "```\n")
  arguments = blocks[0].trim().strip_prefix("stet build\ntmp/main ")
    else panic("the README says how to start")

  with_game(() => {
    var typed = "", shown = copy blocks[1]
    expect run_command(arguments).stdout == shown
    for block in blocks[2..] {
      (line, some(said)) = block.cut('\n') else panic("each line has a reply")
      typed.add("{line.trim_prefix("> ")}\n")
      shown.add(said)
      played = run_command(arguments, input: typed)
      expect played.exit_code == 0 and played.stdout == shown
    }

    expect shown.contains("still to find") and shown.contains("Thump!")
  })
}

test "the README's examples of commands and of peels are obeyed" {
  paragraphs = readme_section("Commands").split_text("\n\n").map(text => Text(text))
  start = each("| Type | To |", "A peel that names a stamp")
  paragraph =
    paragraphs.first_where(text => text.starts_with(start)) else panic("the README has {start}")
  for example in enclosed(paragraph, "`") {
    var game = Game(:easy, 3)
    _ = respond(edit game, "A 8; B 10 26")
    expect respond(edit game, example) succeeds
  }
}
