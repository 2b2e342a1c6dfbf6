// Stamps on a Coconut: a puzzle about making exact postage.
import cli
import ./dealer { Level }
import ./view

// Make exact postage on a row of bare coconuts, from one drawer of stamps.
data Options {
  level: Level = :normal,  // how many coconuts: two, three or four
  deal: dealer.Number?,    // play deal N, and not a random one
}

Options is cli.Cli { level as "-l --level", deal as "-d --deal N" }

fn main() -> u8 {
  options = cli.read<Options>("coconut") catch e { return cli.report(e) }
  number = options.deal else dealer.random_number()
  Console.print("Stamps on a Coconut: {options.level.name} deal {number}\n")
  Console.print(view.draw(dealer.deal(options.level, number).start))
  0
}
