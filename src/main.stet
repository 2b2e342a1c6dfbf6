// Stamps on a Coconut: a puzzle about making exact postage.
import cli
import io
import ./dealer { Level }
import ./game { Game }
import ./help
import ./line { respond }
import ./reply { LineReply }

// Make exact postage on a row of bare coconuts, from one drawer of stamps.
data Options {
  level: Level = :normal,  // how many coconuts: two, three or four
  deal: dealer.Number?,    // play deal N, and not a random one
}

Options is cli.Cli { level as "-l --level", deal as "-d --deal N" }

// Plays until the player quits or the input ends.
fn play(take game: Game) {
  Console.print("Stamps on a Coconut\n\n{help.rules}\n{game.opening()}")
  var input = io.stdin()
  while input.read_line() is some(line) {
    reply = respond(edit game, line.utf8_lossy()) catch complaint {
      LineReply.play_on(complaint.message)
    }

    match reply {
      :play_on(text) => Console.print(text)
      :quit(last_words) => {
        if last_words is some(text) { Console.print(text) }
        return
      }
    }
  }
}

fn main() -> u8 {
  options = cli.read<Options>("coconut") catch e { return cli.report(e) }
  play(Game(options.level, options.deal else dealer.random_number())) catch e {
    return io.report(1, "coconut: {e}")
  }

  0
}
