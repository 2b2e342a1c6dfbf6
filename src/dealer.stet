// Makes up deals. The same level and number always give the same one.
import random { Rng }
import ./board { Board }
import ./deal { Deal, has_rising_values }
import ./postage { Area, Band, Cents, Coconut, Rates, Stamp }
import ./solver

// `loads` has the number of stamps that each coconut gets in the answer. A deal has at least
// `dead_ends` ways to pay for one coconut that leave another short.
pub table Level | loads: [Int] | lowest_price: Int | dead_ends: Int {
  easy          | [2, 3]       | 14                | 1
  normal        | [2, 3, 3]    | 28                | 3
  hard          | [2, 3, 3, 4] | 52                | 7
}

const spare_stamps = 2
const band_count = 4
const band_grams = 25
const patch_sizes: [Area] = [2, 3, 4, 5, 6]

// The most husk that the answer leaves bare on a coconut. With more, so many sets of stamps fit
// that nobody could list them, and hardly any deal has just one answer.
const most_slack = 2

pub type Number = Int where it >= 0

// Any number makes a deal, but a short one is easier to pass on to a friend.
pub fn random_number() -> Number {
  claim 1 <= result <= 99_999

  1 + Random.below(99_999)
}

pub fn deal(level: Level, number: Number) -> Deal {
  var rng = random.stream(number, Int(level))
  loop {
    start = propose(level, edit rng) else continue
    solution = solver.solve(start) else continue
    if solution.dead_ends < level.dead_ends { continue }

    found = Deal.checked(start, solution) else panic("the solver's answer finishes the puzzle")
    if glue_raises_a_price(found) { return found }
  }
}

fn glue_raises_a_price(found: Deal) -> Bool {
  for coconut in 0..found.start.coconuts.size {
    if found.answer.owed(coconut) > found.start.owed(coconut) { return true }
  }

  false
}

// Draws a puzzle that has an answer, and perhaps several. No two of its stamps have the same value,
// because that's how the player names them.
fn propose(level: Level, edit rng: Rng) -> Board? {
  claim if result is some(board) { has_rising_values(board) }

  rates = draw_rates(level, edit rng)
  var loads = copy level.loads, coconuts = List<Coconut>(), stamps = List<Stamp>()
  rng.shuffle(edit loads)
  for count in loads {
    (coconut, load) = draw_paid_coconut(rates, count, edit rng)
    coconuts.push(coconut)
    stamps.extend(load)
  }

  for _ in 0..spare_stamps {
    value = rng.between(1, rates.bands[0].price - 1)
    stamps.push(Stamp { ..draw_blank(edit rng), value })
  }

  stamps.sort_by(stamp => stamp.value)
  for i, stamp in stamps {
    if stamps[..i].any(earlier => earlier.value == stamp.value) { return none }
  }

  Board(rates, coconuts, stamps)
}

fn draw_rates(level: Level, edit rng: Rng) -> Rates {
  lightest = 100 * rng.between(5, 8)
  var bands = List<Band>(), price = level.lowest_price + rng.below(8)
  for band in 0..band_count {
    bands.push(Band { up_to: lightest + band * band_grams, price })
    price += rng.between(4, 9)
  }

  Rates { bands, top_price: price }
}

// Draws a stamp's size and weight. A bigger stamp takes more glue.
fn draw_blank(edit rng: Rng) -> Stamp {
  size = rng.between(2, 5)
  Stamp { value: 1, size, grams: 2 * size + rng.between(-2, 3) }
}

// Draws a coconut, and `count` stamps that fit it snugly and pay for it exactly.
fn draw_paid_coconut(rates: Rates, count: Size, edit rng: Rng) -> (Coconut, List<Stamp>) {
  loop {
    grams = rates.bands[rng.below(band_count)].up_to - rng.below(band_grams)
    coconut = Coconut { grams, patches: rng.sample(patch_sizes, min(count, 3)).sorted() }
    var load = List<Stamp>()
    for _ in 0..count { load.push(draw_blank(edit rng)) }

    slack = coconut.patches.sum() - load.sum(stamp => stamp.size)
    if slack < 0 or slack > most_slack { continue }
    var trial = Board(rates, [coconut], load)
    if not trial.stick(0, trial.stamps()) { continue }

    price = trial.owed(0)
    cuts = [0] + rng.sample(List.filled_by(price - 1, i => i + 1), count - 1).sorted() + [price]
    for i in 0..count { load[i].value = Cents(cuts[i + 1] - cuts[i]) }
    return (coconut, load)
  }
}
