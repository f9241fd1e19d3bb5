// Converts between an item's units exactly, by counting them all in one fine step.
import json { Json }
import ./numbers { Count }
import ./refusal { Cause, Refusal }

pub type Quantity = Decimal(6) where it >= 0
pub type Factor = Decimal(9) where it > 0

// One `unit` equals so many `of` another. With no item, that holds for every item.
pub data Conversion { item: Text? = none, unit: Text, equals: Factor, of: Text }

pub data Measure { quantity: Quantity, unit: Text }

pub Measure is Json

pub Measure is Shown {
  fn text(self) -> Text { "{@quantity.text().without_trailing_zeros()} {@unit}" }
}

// The `units` of a Quantity of 1, and of a Factor of 1.
const quantity_one = 1_000_000
const factor_one = 1_000_000_000

// These leave room in an i128 for a price's `per`, and for adding up 100 million counts.
const max_size: i128 = 1_000_000_000_000_000_000_000_000
const max_count: i128 = 1_000_000_000_000_000_000_000_000_000_000

// How many steps are in a millionth of a unit, which is the least that a Quantity can state.
type UnitSize = i128 where 1 <= it <= max_size

// Units that convert to one another have the same family, which is named after one of them.
data Unit { family: Text, size: UnitSize }

// The units of one item.
pub type Scale { units: Map<Text, Unit> = Map() }

// A unit that no conversion names is a family by itself.
fn Scale.unit(self, name: Str) -> Unit { @units.get(name) else Unit { family: name, size: 1 } }

pub fn Scale.converts(self, from: Str, to: Str) -> Bool { @unit(from).family == @unit(to).family }

pub fn Scale.steps_in_one(self, unit: Str) -> Count { @unit(unit).size * quantity_one }

// Returns none if the count would be too large.
pub fn Scale.count(self, quantity: Quantity, unit: Str) -> Count? {
  count = try @unit(unit).size.checked_mul(quantity.units)
  if count <= max_count { count } else { none }
}

// Rounds up if the unit can't state the count exactly, and returns none if it's too large.
pub fn Scale.measure(self, count: Count, unit: Str) -> Measure? {
  millionths = count.div_round(@unit(unit).size, :up) else never
  Measure { quantity: Quantity.units(try Int.of(millionths)), unit }
}

// Like `measure`, but prefers another of the item's units to rounding, so that it says 5 pieces and
// not 0.416667 boxes. Of those it takes the largest that gives a whole number, if any does.
pub fn Scale.plain_measure(self, count: Count, unit: Str) -> Measure? {
  own = @unit(unit)
  if count % own.size == 0 { return @measure(count, unit) }

  exact = @units.filter_map((name, other) => {
    if other.family == own.family and count % other.size == 0 {
      @measure(count, name)
    } else {
      none
    }
  })

  exact.min_by(each => (each.quantity % 1 != 0, each.quantity)) else @measure(count, unit)
}

fn gcd(a: i128, b: i128) -> i128 {
  if b == 0 { a } else { gcd(b, a % b) }
}

// Makes one family of the conversion's two, with a step that's fine enough for both.
fn Scale.join(edit self, conversion: Conversion) {
  left = @unit(conversion.unit)
  right = @unit(conversion.of)
  left_steps = left.size * factor_one
  right_steps = right.size.checked_mul(conversion.equals.units) else fail Cause.too_large
  if left.family == right.family {
    if left_steps != right_steps { fail Cause.contradiction }
    return
  }

  @units[conversion.unit] = left
  @units[conversion.of] = right
  common = gcd(left_steps, right_steps)
  for _, edit unit in @units {
    if unit.family == left.family {
      unit.size = scaled(unit.size, right_steps / common)
    } else if unit.family == right.family {
      unit = Unit { family: left.family, size: scaled(unit.size, left_steps / common) }
    }
  }
}

fn scaled(size: UnitSize, times: i128) -> UnitSize {
  product = size.checked_mul(times) else fail Cause.too_large
  UnitSize.of(product) else fail Cause.too_large
}

// The scales of all items.
pub type Units { general: Scale, by_item: Map<Text, Scale> }

pub fn Units.new(conversions: [Conversion]) -> Units {
  var general = Scale {}, by_item = Map<Text, Scale>()

  // An item's scale starts as a copy of the general one, so that has to be finished first.
  for conversion in conversions.sorted_by(each => each.item is not none) {
    {
      match conversion.item {
        none => general.join(conversion)
        some(item) => by_item.get_or_insert_by(item, () => general).join(conversion)
      }
    } catch cause {
      subject = conversion.item.map(item => " for {item}") else ""
      place = "the conversion from {conversion.unit} to {conversion.of}{subject}"
      fail Refusal { place, cause }
    }
  }

  Units { general, by_item }
}

pub fn Units.scale(self, item: Str) -> read Scale { @by_item.get(item) else @general }
