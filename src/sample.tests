// A small puzzle for tests, worked out by hand.
import ./board { Board }
import ./postage { Band, Coconut, Rates, Stamp }

// A can be paid by 8 + 12, which leaves it at exactly 600 g, or by 12 + 15, which tips it to 27c.
// B can only be paid by 8 + 19, so A has to take 12 + 15. The 5 is spare.
pub fn board() -> Board {
  Board(
    Rates {
      bands: [Band { up_to: 600, price: 20 }, Band { up_to: 625, price: 27 }],
      top_price: 35,
    },
    [Coconut { grams: 590, patches: [4, 3] }, Coconut { grams: 605, patches: [5, 2] }],
    [
      Stamp { value: 5, size: 2, grams: 3 },
      Stamp { value: 8, size: 2, grams: 4 },
      Stamp { value: 12, size: 3, grams: 6 },
      Stamp { value: 15, size: 4, grams: 9 },
      Stamp { value: 19, size: 5, grams: 10 },
    ],
  )
}
