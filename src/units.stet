// Converts between an item's units exactly, by counting them all in one fine step.
import json { Json }
import ./numbers { Count, LineCount, max_count }
import ./refusal { Cause, Refusal }

pub type Quantity = Decimal(6) where it >= 0
pub type Factor = Decimal(9) where it > 0

// One `unit` equals so many `of` another. With no item, that holds for every item.
pub data Conversion { item: Text? = none, unit: Text, equals: Factor, of: Text }

pub data Measure { quantity: Quantity, unit: Text }

pub Measure is Json

pub Measure is Shown {
  fn text(self) -> Text { "{@quantity.text().without_trailing_zeros()} {@unit}" }
}

// The `units` of a Quantity of 1, and of a Factor of 1.
const quantity_one = 1_000_000
const factor_one = 1_000_000_000

// This leaves room in an i128 for a price's `per`.
const max_size: i128 = 10_000_000_000_000_000_000_000_000_000

// How many steps are in a millionth of a unit, which is the least that a Quantity can state.
type UnitSize = i128 where 1 <= it <= max_size

// Units that convert to one another have the same family, which is named after one of them.
data Unit { family: Text, size: UnitSize }

// The units of one item. All items share the `general` ones, and `units` joins the families of
// those, so a unit is looked up in one and then its family in the other.
pub type Scale {
  general: Frozen<Map<Text, Unit>> = Frozen.of(Map()),
  units: Map<Text, Unit> = Map(),
}
  claim every _, unit in @units { @units.has(unit.family) }

// A unit that no conversion names is a family by itself.
fn unit_in(units: Map<Text, Unit>, name: Str) -> Unit {
  units.get(name) else Unit { family: name, size: 1 }
}

fn Scale.general_unit(self, name: Str) -> Unit { unit_in(@general.value, name) }

// The unit's general family, as the item's own conversions have placed it.
fn Scale.own_unit(self, name: Str) -> Unit { unit_in(@units, @general_unit(name).family) }

fn Scale.unit(self, name: Str) -> Unit {
  claim result.family == @own_unit(name).family and result.size == @size_of(name)

  own = @own_unit(name)
  Unit { family: own.family, size: @general_unit(name).size * own.size }
}

pub fn Scale.converts(self, from: Str, to: Str) -> Bool {
  @own_unit(from).family == @own_unit(to).family
}

// How many steps are in a millionth of the unit.
pub spec fn Scale.size_of(self, unit: Str) -> Int {
  claim result >= 1

  @general_unit(unit).size * @own_unit(unit).size
}

// The exact number of steps in a quantity.
pub spec fn Scale.steps(self, quantity: Quantity, unit: Str) -> Int {
  @size_of(unit) * quantity.units
}

// One of the conversion's `unit` counts the same as `equals` of its other.
pub spec fn Scale.follows(self, conversion: Conversion) -> Bool {
  opaque

  @converts(conversion.unit, conversion.of)
    and @size_of(conversion.unit) * 1_000_000_000
      == @size_of(conversion.of) * conversion.equals.units
}

// The measure is the count, rounded up to six places, in a unit that `unit` converts to.
pub spec fn Scale.states(self, measure: Measure, count: Int, unit: Str) -> Bool {
  @converts(measure.unit, unit)
    and count <= @steps(measure.quantity, measure.unit) < count + @size_of(measure.unit)
}

// A quantity in one of a conversion's units, and its equal in the other, count the same.
pub proof fn equal_goods_count_the_same(
  scale: Scale,
  conversion: Conversion,
  boxes: Quantity,
  pieces: Quantity,
) {
  require scale.follows(conversion)
  require pieces.units * 1_000_000_000 == boxes.units * conversion.equals.units

  claim scale.converts(conversion.unit, conversion.of)
  claim scale.steps(boxes, conversion.unit) == scale.steps(pieces, conversion.of)
}

pub spec fn is_countable(steps: Int) -> Bool { steps <= max_count }

pub fn Scale.steps_in_one(self, unit: Str) -> Count {
  claim result == @steps(1, unit)

  @unit(unit).size * quantity_one
}

// Returns none if the count would be too large.
pub fn Scale.count(self, quantity: Quantity, unit: Str) -> LineCount? {
  claim (result is not none) == is_countable(@steps(quantity, unit))
  claim if result is some(count) { count == @steps(quantity, unit) }

  count = try @unit(unit).size.checked_mul(quantity.units)
  if count <= max_count { count } else { none }
}

// Rounds up if the unit can't state the count exactly, and returns none if it's too large.
pub fn Scale.measure(self, count: Count, unit: Str) -> Measure? {
  claim if result is some(measure) { measure.unit == unit and @states(measure, count, unit) }
  claim (result is none) == (count > @size_of(unit) * Int.max_value())

  millionths = count.div_round(@unit(unit).size, :up) else never
  Measure { quantity: Quantity.units(try Int.of(millionths)), unit }
}

fn Scale.exact_measure(self, count: Count, unit: Str) -> Measure? {
  claim if result is some(measure) {
    measure.unit == unit and @steps(measure.quantity, unit) == count
  }

  if count % @unit(unit).size == 0 { @measure(count, unit) } else { none }
}

// Like `measure`, but prefers another of the item's units to rounding, so that it says 5 pieces and
// not 0.416667 boxes. Of those it takes the largest that gives a whole number, if any does.
pub fn Scale.plain_measure(self, count: Count, unit: Str) -> Measure? {
  claim if result is some(measure) {
    @states(measure, count, unit)
      and (measure.unit == unit or @steps(measure.quantity, measure.unit) == count)
  }

  claim if result is none { count > @size_of(unit) * Int.max_value() }

  if count % @unit(unit).size == 0 { return @measure(count, unit) }

  // A general unit can only be exact if its general size is, which is quicker to test.
  names = @general.filter_map((name, other) => if count % other.size == 0 { name } else { none })
  exact = (names + @units.keys()).filter_map(name => {
    if @converts(name, unit) { @exact_measure(count, name) } else { none }
  })

  exact.min_by(each => (each.quantity % 1 != 0, each.quantity)) else @measure(count, unit)
}

fn gcd(a: i128, b: i128) -> i128 {
  require a > 0, b >= 0
  claim result > 0 and a % result == 0 and b % result == 0

  if b == 0 { a } else { gcd(b, a % b) }
}

// Makes one family of the conversion's two, with a step that's fine enough for both.
fn Scale.join(edit self, conversion: Conversion) {
  spec before = old self

  claim identical(@general, before.general)
  claim if succeeds { @follows(conversion) }
  claim if succeeds {
    every other: Conversion {
      if before.follows(other) { @follows(other) }
    }
  }

  // Two units only come to convert by way of this conversion.
  claim if succeeds {
    every from: Text {
      every to: Text {
        @converts(from, to)
          == (before.converts(from, to)
            or before.converts(from, conversion.unit) and before.converts(conversion.of, to)
            or before.converts(from, conversion.of) and before.converts(conversion.unit, to))
      }
    }
  }

  left = @unit(conversion.unit)
  right = @unit(conversion.of)
  left_steps = left.size * factor_one
  right_steps = right.size.checked_mul(conversion.equals.units) else fail Cause.too_large
  if left.family == right.family {
    if left_steps != right_steps { fail Cause.contradiction }
    return
  }

  @units[@general_unit(conversion.unit).family] = @own_unit(conversion.unit)
  @units[@general_unit(conversion.of).family] = @own_unit(conversion.of)
  common = gcd(left_steps, right_steps)
  merge = Merge {
    into: left.family,
    from: right.family,
    into_times: right_steps / common,
    from_times: left_steps / common,
  }

  merge.apply(edit @units)
  prove every _, unit in @units { @units.has(unit.family) }

  // `unit` relies on every size being in range.
  for _, unit in @general.value { _ = scaled(unit.size, unit_in(@units, unit.family).size) }

  prove every name: Text { merge.turns(before.own_unit(name), @own_unit(name)) }

  prove every name: Text {
    family = before.own_unit(name).family
    @size_of(name) == before.size_of(name) * merge.times(family)
  }

  // The conversion's two sides now have the same number of steps.
  prove left_steps * merge.into_times == right_steps * merge.from_times
  prove every other: Conversion {
    if before.follows(other) { @follows(other) }
  }
}

// Moves one family's units into another, and says how much finer each family's step becomes.
data Merge { into: Text, from: Text, into_times: i128, from_times: i128 }

spec fn Merge.times(self, family: Text) -> Int {
  if family == @into { @into_times } else if family == @from { @from_times } else { 1 }
}

spec fn Merge.turns(self, before: Unit, after: Unit) -> Bool {
  if before.family == @into {
    after.family == @into and after.size == before.size * @into_times
  } else if before.family == @from {
    after.family == @into and after.size == before.size * @from_times
  } else {
    after == before
  }
}

fn Merge.apply(self, edit units: Map<Text, Unit>) {
  claim every name: Text { units.has(name) == (old units).has(name) }
  claim if succeeds {
    every name, unit in units { @turns((old units)[name], unit) }
  }

  claim every name, unit in units {
    unit.family == @into or unit.family == (old units)[name].family
  }

  for _, edit unit in units {
    if unit.family == @into {
      unit.size = scaled(unit.size, @into_times)
    } else if unit.family == @from {
      unit = Unit { family: @into, size: scaled(unit.size, @from_times) }
    }
  }
}

fn scaled(size: UnitSize, times: i128) -> UnitSize {
  product = size.checked_mul(times) else fail Cause.too_large
  UnitSize.of(product) else fail Cause.too_large
}

// The scales of all items.
pub type Units { general: Scale, by_item: Map<Text, Scale> }

// Each conversion holds for its item, or for every item if it names none.
pub spec fn Units.follow(self, conversions: [Conversion]) -> Bool {
  every conversion in conversions {
    every item: Text {
      if conversion.item is none or conversion.item == item { @scale(item).follows(conversion) }
    }
  }
}

pub fn Units.new(conversions: [Conversion]) -> Units {
  claim if succeeds { result.follow(conversions) }

  var joined = Scale {}
  for done, conversion in conversions {
    invariant every each in conversions[..done] {
      if each.item is none { joined.follows(each) }
    }

    if conversion.item is none {
      joined.join(conversion) catch cause { fail refusal(conversion, cause) }
    }
  }

  general = Scale { general: Frozen.of(joined.units) }
  var by_item = Map<Text, Scale>()
  for done, conversion in conversions {
    invariant every each in conversions[..done] {
      if each.item is some(item) { by_item.get(item) is some(scale) and scale.follows(each) }
    }

    invariant every each in conversions {
      every _, scale in by_item {
        if each.item is none { scale.follows(each) }
      }
    }

    item = conversion.item else continue
    by_item.get_or_insert_by(item, () => general).join(conversion) catch cause {
      fail refusal(conversion, cause)
    }
  }

  Units { general, by_item }
}

fn refusal(conversion: Conversion, cause: Cause) -> Refusal {
  subject = conversion.item.map(item => " for {item}") else ""
  Refusal { place: "the conversion from {conversion.unit} to {conversion.of}{subject}", cause }
}

pub fn Units.scale(self, item: Str) -> read Scale { @by_item.get(item) else @general }
