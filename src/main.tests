// These tests run the real main on a simulated machine.
import server/scenarios { becomes_true, run_command, start_command }

const readme: Str = embed "../README.md"

fn with_game(scene: fn()) { scenarios.run(main, autostart: false, scene) }

test "each line is answered as it's typed, in whole lines" with scenarios {
  with_game(() => {
    process = start_command("--level easy --deal 1")
    expect becomes_true(1s, () => process.stdout().ends_with("type help.\n"))
    process.type_bytes([0xff, '\r', '\n'])
    expect becomes_true(1s, () => process.stdout().ends_with("to see the commands.\n"))
    process.type_text("quit\n")
    expect process.wait_for_exit(1s) == 0
  })
}

test "the end of the input ends the game, and a last line needs no line ending" with scenarios {
  with_game(() => {
    ended = run_command("-l easy", input: "look")
    expect ended.exit_code == 0 and ended.stdout.ends_with("0 of 2 coconuts accepted.\n")
  })
}

test "quit prints the reply so far, and nothing if there's none" with scenarios {
  with_game(() => {
    opening = run_command("-l easy -d 3").stdout
    expect run_command("-l easy -d 3", input: " ; quit; hint\nlook\n").stdout == opening
    played = run_command("-l easy -d 3", input: "hint; quit; hint\nlook\n")
    expect played.exit_code == 0
    expect played.stdout == "{opening}Save the 26c for A, which needs it.\n"
  })
}

test "a wrong option exits with 2" with scenarios {
  with_game(() => {
    for arguments in ["--level brutal", "--deal -1", "--deal x"] {
      expect run_command(arguments).exit_code == 2
    }

    refused = run_command("--level brutal")
    expect refused.stdout == "" and refused.stderr.contains("level")
  })
}

test "new with no number draws a deal at the same level" with scenarios {
  with_game(() => {
    played = run_command("-l easy -d 0", input: "new\n")
    expect played.stdout.count("=== easy deal ") == 2 and played.stdout.count("deal 0 ") == 1
  })
}

// The heading of each board that was shown.
fn headings(output: Str) -> List<Text> {
  output.lines().filter(line => line.starts_with("===")).map(line => Text(line))
}

test "with no options, each run draws its own normal deal, and so does each new" with scenarios {
  with_game(() => {
    var shown = List<Text>()
    for _ in 0..2 {
      shown.append(headings(run_command("", input: "new\nnew\n").stdout))
    }

    expect shown.all(heading => heading.starts_with("=== normal deal "))
    expect Set.of(shown).size == 6
  })
}

test "the README's example ends as the README shows" with scenarios {
  expect readme.contains("tmp/main --level easy --deal 3 ")
  (_, some(rest)) = readme.cut_text("type `A 8`, `B 10 26` and `hint`:\n")
    else panic("the README says what to type")
  (example, _) = rest.cut_text("\nEach dotted row")
  shown = example.replace("\n    ", "\n")
  expect shown.starts_with("\nRATES") and shown.ends_with("A needs it.\n")

  with_game(() => {
    played = run_command("--level easy --deal 3", input: "A 8\nB 10 26\nhint\n")
    expect played.exit_code == 0 and played.stdout.ends_with(shown)
  })
}

test "the README's notebook is the one that its example leads to" with scenarios {
  (_, some(rest)) = readme.cut_text("Type `A 14 26` and `notes` after the example above:\n")
    else panic("the README says what to type")
  shown = rest.cut_text("\nA stamp is settled").0.replace("\n    ", "\n")
  expect shown.starts_with("\nA: 0 still to find")

  with_game(() => {
    played = run_command("--level easy --deal 3", input: "A 8\nB 10 26\nhint\nA 14 26\nnotes\n")
    expect played.exit_code == 0 and played.stdout.ends_with(shown)
  })
}
