import tasks

fn bolts(unit: Str, equals: Factor, of: Str) -> Conversion {
  Conversion { item: "bolt", unit, equals, of }
}

fn converted(units: Units, item: Str, quantity: Quantity, from: Str, to: Str) -> Quantity? {
  scale = units.scale(item)
  if not scale.converts(from, to) { return none }
  scale.measure(try scale.count(quantity, from), to)?.quantity
}

test "conversions chain, in both directions, and an item's join the general ones" {
  units = Units([
    bolts("pallet", 40, "box"),
    bolts("box", 2, "dozen"),
    Conversion { unit: "dozen", equals: 12, of: "piece" },
  ])
  expect converted(units, "bolt", 1, "pallet", "piece") == 960
  expect converted(units, "bolt", 480, "piece", "pallet") == 0.5
  expect converted(units, "nut", 2, "dozen", "piece") == 24
  expect converted(units, "nut", 1, "box", "piece") is none
  expect converted(units, "nut", 3, "sack", "sack") == 3
}

test "a unit may be given in terms of two others" {
  units = Units([bolts("box", 12, "piece"), bolts("box", 5, "kg")])
  expect converted(units, "bolt", 36, "piece", "kg") == 15
}

test "a measure that isn't exact is rounded up" {
  units = Units([bolts("box", 12, "piece"), bolts("lb", 0.45359237, "kg")])
  expect converted(units, "bolt", 1, "piece", "box") == 0.083334
  expect converted(units, "bolt", 100, "lb", "kg") == 45.359237
}

test "a plain measure changes its unit sooner than round" {
  units = Units([bolts("box", 12, "piece"), Conversion { unit: "pair", equals: 2, of: "piece" }])
  scale = units.scale("bolt")
  piece = scale.steps_in_one("piece")
  expect scale.plain_measure(piece * 6, "box") == Measure { quantity: 0.5, unit: "box" }
  expect scale.plain_measure(piece * 5, "box") == Measure { quantity: 5, unit: "piece" }
  expect scale.plain_measure(piece * 4, "box") == Measure { quantity: 2, unit: "pair" }
}

test "a conversion may repeat what the others say, but not contradict it" {
  chain = [bolts("pallet", 40, "box"), bolts("box", 12, "piece")]
  expect Units(chain + [bolts("pallet", 480, "piece")]) succeeds
  expect Units(chain + [bolts("pallet", 500, "piece")]) fails Refusal {
    place: "the conversion from pallet to piece for bolt",
    cause: :contradiction,
  }

  expect Units([bolts("box", 2, "box")]) fails Refusal { cause: :contradiction, .. }
}

test "sizes and counts that are too large are refused" {
  huge = [
    bolts("a", 1_000_000_000, "b"),
    bolts("b", 1_000_000_000, "c"),
    bolts("c", 1_000_000_000, "d"),
  ]
  expect Units(huge).scale("bolt").count(10_000, "a") is not none
  expect Units(huge).scale("bolt").count(10_000.000001, "a") is none
  expect Units(huge + [bolts("d", 10, "e")]) succeeds
  expect Units(huge + [bolts("d", 11, "e")]) fails Refusal { cause: :too_large, .. }

  general = huge.map(each => Conversion { ..each, item: none })
  expect Units(general + [bolts("d", 10, "e")]) succeeds
  expect Units(general + [bolts("d", 11, "e")]) fails Refusal { cause: :too_large, .. }
}

type Name = a | b | c | d | e
type Weight = Int where 1 <= it <= 6

test "conversions in any order give the true ratios" (
  weights: [Weight; 5],
  general: List<(Name, Name)>,
  own: List<(Name, Name)>,
) {
  // Each of these divides a billion, so that every ratio is an exact Factor.
  sizes = weights.map(weight => [1, 2, 5, 8, 40, 125][weight - 1])
  pairs = own + general
  var conversions = pairs.map(((from, to)) => {
    bolts(from.name, Factor.units(1_000_000_000 * sizes[Int(from)] / sizes[Int(to)]), to.name)
  })

  for edit conversion in conversions[own.size..] { conversion.item = none }
  scale = Units(conversions).scale("bolt")

  for (from, to) in pairs { expect scale.converts(from.name, to.name) }
  for from in Name.all {
    var linked: List<Name> = [from]
    for _ in Name.all {
      for (one, other) in pairs {
        if linked.has(one) { _ = linked.push_unique(other) }
        if linked.has(other) { _ = linked.push_unique(one) }
      }
    }

    for to in Name.all {
      expect scale.converts(from.name, to.name) == linked.has(to)
      if not scale.converts(from.name, to.name) { continue }
      expect scale.count(Quantity(sizes[Int(to)]), from.name)
        == scale.count(Quantity(sizes[Int(from)]), to.name)
    }
  }
}

test "a large catalog fits in memory beside a table of general conversions" {
  general =
    List.filled_by(200, n => Conversion { unit: "pack{n}", equals: Factor(n + 1), of: "piece" })
  own = List.filled_by(5_000, n => Conversion {
    item: "part{n}",
    unit: "box",
    equals: 12,
    of: "piece",
  })

  packs = tasks.isolated(limits: tasks.Limits { memory: 1 << 25 }, () => {
    converted(Units(general + own), "part7", 1, "box", "pack3")
  })

  expect packs == 3
}

// Each item's box is given in pieces, in one of the general units, or in a unit of its own.
test "the memory for conversions grows no faster than their number" {
  (units, items) = (each(0, 30, 300), each(0, 30, 1_000))
  of = each("piece", "pack0", "tray")
  general =
    List.filled_by(units, n => Conversion { unit: "pack{n}", equals: Factor(n + 1), of: "piece" })
  own = List.filled_by(items, n => Conversion {
    item: "part{n}",
    unit: "box",
    equals: Factor(n + 1),
    of,
  })

  conversions = general + own
  limits = tasks.Limits { memory: 1_000_000 + 2_000 * conversions.size }
  tasks.isolated(limits: limits, () => { _ = Units(conversions) })
}
