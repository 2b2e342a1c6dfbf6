// Stamps, coconuts and the table of rates.

pub type Cents = Int where 1 <= it <= 99
pub type Grams = Int where 1 <= it <= 9999

// An amount of smooth husk: what a patch offers, or what a stamp takes up.
pub type Area = Int where 2 <= it <= 6

// A stamp's weight includes its glue.
pub data Stamp { value: Cents, size: Area, grams: Grams }

// What the player sees a stamp called, such as "26c".
pub fn Stamp.name(self) -> Text { "{@value}c" }

// A coconut's weight is what it weighs bare.
pub data Coconut { grams: Grams, patches: List<Area> }

pub data Band { up_to: Grams, price: Cents }

// The top price is for anything that's too heavy for the last band.
pub data Rates { bands: List<Band>, top_price: Cents }
  where every i in 0..bands.size {
    bands[i].price < top_price and every j in 0..i {
      bands[j].up_to < bands[i].up_to and bands[j].price < bands[i].price
    }
  }

pub fn Rates.price(self, grams: Int) -> Cents {
  // A band runs from just over the limit before it, up to and including its own.
  claim every i in 0..@bands.size {
    if grams <= @bands[i].up_to and (i == 0 or grams > @bands[i - 1].up_to) {
      result == @bands[i].price
    }
  }

  claim if @bands.all(band => grams > band.up_to) { result == @top_price }

  @bands.first_where(band => grams <= band.up_to)?.price else @top_price
}

pub proof fn heavier_never_costs_less(rates: Rates, lighter: Grams, heavier: Grams) {
  require lighter <= heavier
  claim rates.price(lighter) <= rates.price(heavier)
}
