test "a band includes its limit, and one gram more costs the next price" {
  rates = Rates {
    bands: [Band { up_to: 600, price: 20 }, Band { up_to: 625, price: 27 }],
    top_price: 35,
  }

  expect [1, 600, 601, 625, 626, 9999].map(grams => Int(rates.price(grams)))
    == [20, 20, 27, 27, 35, 35]
}

test "a table with no bands has one price" {
  expect Rates { bands: [], top_price: 35 }.price(1) == 35
}
