// The exact numbers that matching works with. Nothing here is a float.
import json { Json, RawJson }

pub type Money = Decimal(2)
pub type Amount = Money where it >= 0
pub type Percent = Decimal(4) where 0 <= it <= 100

pub type Cents = i128 where it >= 0

// A sum of amounts, which may be too much for an Amount. It's written in the same way.
pub data Total { cents: Cents }

pub fn Total.new(amount: Amount) -> Total { Total { cents: amount.units } }

pub Total is Shown {
  fn text(self) -> Text { "{@cents / 100}.{Int(@cents % 100).zero_pad(2)}" }
}

pub Total is StandIn {
  fn stand_in(self) -> RawJson { RawJson.read_json("{self}") else panic("a number is JSON") }

  // Only as much as an Amount can be read back.
  fn from_stand_in(take number: RawJson) -> Total? {
    Total(number.decode<Amount>() catch _ { return none })
  }
}

// A quantity of goods, in steps so fine that every unit of the item is a whole number of them.
pub type Count = i128 where it >= 0

// The most that a line, or a whole invoice, may count. An item with a density needs nearly all of
// an i128, so this only leaves room for a few times as much, and running totals are limited too.
pub const max_count: i128 = 10_000_000_000_000_000_000_000_000_000_000_000_000
pub type LineCount = Count where it <= max_count

// The `units` of a Percent of 100.
pub const hundred_percent = 1_000_000

// A price as an exact fraction: `cents` buys `per` steps.
pub data Price { cents: i128, per: i128 } where cents >= 0 and per >= 1

pub spec fn cents_for(price: Price, count: Int) -> Int {
  (2 * count * price.cents + price.per) / (2 * price.per)
}

// Returns what the goods cost to the nearest cent, or none if that's too much for an Amount.
pub fn Price.of(self, count: Count) -> Amount? {
  claim if result is some(cost) { cost.units == cents_for(self, count) }
  claim if result is some(cost) { -@per < 2 * (cost.units * @per - count * @cents) <= @per }

  // The prover doesn't know when `mul_div` is none, if the product is beyond 128 bits.
  tested claim (result is none) == (cents_for(self, count) > Int.max_value())

  cents = try count.mul_div(@cents, @per, :half_up)
  Money.units(try Int.of(cents))
}

test "a cost is rounded to the nearest cent, and half a cent goes up" {
  price = Price { cents: 1, per: 4 }
  expect price.of(1) == 0.00 and price.of(2) == 0.01 and price.of(5) == 0.01
}

test "a cost that's too large is none" {
  expect Price { cents: 2, per: 1 }.of(Int.max_value()) is none
}
