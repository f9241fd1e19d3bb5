// Tests a Ledger on generated weights, volumes and densities, and on numbers of any size.
import ./checks { check_releases }
import ./documents { Invoice, InvoiceLine, Order, OrderLine, Receipt, ReceiptLine, UnitPrice }
import ./ledger { Ledger }
import ./model { Limits }
import ./numbers { Amount, Percent }
import ./refusal { Refusal }
import ./samples
import ./units { Conversion, Factor, Quantity }
import ./variance { Tolerances }

// These seldom convert to one another in six places. A sack converts to nothing.
type Weight = kg | lb | drum | sack
type Millionths = Int where 0 <= it <= 3_000_000

data Weighed { millionths: Millionths, unit: Weight, cents: u16 }

test "every release works when quantities don't convert evenly" (
  limits: Limits,
  price: u32,
  received: Millionths,
  first: Weighed,
  rest: List<Weighed>,
  extras: (u8, u16)?,
) {
  conversions = [
    Conversion { unit: "lb", equals: 0.45359237, of: "kg" },
    Conversion { unit: "drum", equals: 0.7, of: "kg" },
  ]
  var ledger = Ledger(conversions, limits.tolerances())
  resin = OrderLine {
    item: "resin",
    quantity: 5,
    unit: "drum",
    price: UnitPrice.units(Int(price) * 1000),
  }

  ledger.add_order(Order {
    id: "PO1",
    supplier: "Acme",
    lines: [resin],
    freight: 1,
    tax_percent: 19,
  })

  arrived = ReceiptLine { item: "resin", quantity: Quantity.units(received), unit: "kg" }
  ledger.add_receipt(Receipt { id: "R1", order: "PO1", lines: [arrived] })

  lines = ([first] + rest).map(line => InvoiceLine {
    item: "resin",
    quantity: Quantity.units(line.millionths),
    unit: line.unit.name,
    amount: Amount.units(line.cents),
  })

  (freight, tax) = extras else (0, 0)
  invoice = Invoice {
    id: "I1",
    supplier: "Acme",
    order: "PO1",
    lines,
    freight: Amount.units(freight),
    tax: Amount.units(tax),
  }

  decision = ledger.submit(invoice)
  check_releases(ledger, invoice, decision)
}

type Grams = Int where 1 <= it <= 900_000
type Places = Int where 0 <= it <= 6

test "a weight that's billed in rounded pounds is held exactly when that costs a cent more" (
  grams: Grams,
  places: Places,
  price: u16,
  is_all_that_was_ordered: Bool,
) {
  // A pound is 453.59237 g, and the supplier rounds up.
  step = 10.pow(6 - places)
  millionths = (grams * 100_000_000_000).ceil_div(45_359_237).round_up(step)
  cents_a_kilo = i128(price) + 1
  owed = (cents_a_kilo * grams + 500) / 1000
  billed = (cents_a_kilo * millionths * 45_359_237 + 50_000_000_000_000) / 100_000_000_000_000

  var ledger = Ledger(weights_and_volumes(), Tolerances {})
  kilos = Quantity.units(grams * 1000)
  resin = OrderLine {
    item: "resin",
    quantity: if is_all_that_was_ordered { kilos } else { 1000 },
    unit: "kg",
    price: UnitPrice.units(Int(cents_a_kilo) * 10_000),
  }

  ledger.add_order(Order { id: "PO1", supplier: "Acme", lines: [resin] })
  ledger.add_receipt(samples.receipt("R1", "resin", kilos, "kg"))
  line = samples.line("resin", Quantity.units(millionths), "lb", Amount.units(Int(billed)))
  invoice = samples.invoice("I1", [line])
  decision = ledger.submit(invoice)
  expect (decision.status == :hold) == (billed > owed)
  check_releases(ledger, invoice, decision)
}

// The exact definitions that a factory would list.
fn weights_and_volumes() -> List<Conversion> {
  [
    Conversion { unit: "t", equals: 1000, of: "kg" },
    Conversion { unit: "kg", equals: 1000, of: "g" },
    Conversion { unit: "lb", equals: 0.45359237, of: "kg" },
    Conversion { unit: "lb", equals: 16, of: "oz" },
    Conversion { unit: "l", equals: 1000, of: "ml" },
    Conversion { unit: "gal", equals: 3.785411784, of: "l" },
  ]
}

type Mass = kg | lb
type Volume = l | gal

// These have all of a Factor's places and a Quantity's, and go up to 9 and 1,000,000.
type Density = Int where 500_000_000 <= it <= 9_000_000_000
type Bulk = Int where 1 <= it <= 1_000_000_000_000

test "goods with any density clear in bulk, by weight or by volume" (
  volume: Volume,
  density: Density,
  mass: Mass,
  bulk: Bulk,
) {
  unit = each("kg", "lb", "l", "gal")

  // Pounds to the liter only have room for seven places at this bulk, as README.md says.
  billionths = if volume == :l and mass == :lb { density.round_up(100) } else { density }
  own = Conversion {
    item: "resin",
    unit: volume.name,
    equals: Factor.units(billionths),
    of: mass.name,
  }

  var ledger = Ledger(weights_and_volumes() + [own], Tolerances {})
  quantity = Quantity.units(bulk)
  resin = OrderLine { item: "resin", quantity, unit, price: 2 }
  ledger.add_order(Order { id: "PO1", supplier: "Acme", lines: [resin] })
  ledger.add_receipt(samples.receipt("R1", "resin", quantity, unit))

  cents = (bulk + 2_500) / 5_000
  invoice = samples.invoice("I1", [samples.line("resin", quantity, unit, Amount.units(cents))])
  expect ledger.submit(invoice).status == :clear
}

test "a density that's too fine for 128 bits is refused, and not rounded" {
  own = Conversion { item: "resin", unit: "l", equals: 0.701061777, of: "lb" }
  expect Ledger(weights_and_volumes() + [own], Tolerances {}) fails Refusal {
    place: "the conversion from l to lb for resin",
    cause: :too_large,
  }
}

test "numbers of any size are matched or refused, and never crash" (
  tolerances: Tolerances,
  factors: (Factor, Factor),
  price: UnitPrice,
  ordered: (Quantity, Weight),
  received: (Quantity, Weight),
  earlier: Quantity,
  billed: List<(Quantity, Weight, Amount)>,
  terms: (Amount, Percent),
  extras: (Amount, Amount)?,
) {
  conversions = [
    Conversion { unit: "lb", equals: factors.0, of: "kg" },
    Conversion { unit: "drum", equals: factors.1, of: "lb" },
    Conversion { unit: "sack", equals: 3, of: "kg" },
  ]
  resin = OrderLine { item: "resin", quantity: ordered.0, unit: ordered.1.name, price }
  arrived = ReceiptLine { item: "resin", quantity: received.0, unit: received.1.name }
  paid = InvoiceLine { item: "resin", quantity: earlier, unit: "kg", amount: 0 }
  lines = billed.map(((quantity, unit, amount)) => InvoiceLine {
    item: "resin",
    quantity,
    unit: unit.name,
    amount,
  })

  if lines.is_empty() { return }

  (freight, tax) = extras else (0, 0)
  invoice = Invoice { id: "I2", supplier: "Acme", order: "PO1", lines, freight, tax }
  (ledger, decision) = {
    var built = Ledger(conversions, tolerances)
    built.add_order(Order {
      id: "PO1",
      supplier: "Acme",
      lines: [resin],
      freight: terms.0,
      tax_percent: terms.1,
    })

    built.add_receipt(Receipt { id: "R1", order: "PO1", lines: [arrived] })
    built.add_earlier_invoice(Invoice { ..invoice, id: "I1", lines: [paid] })
    answer = built.submit(invoice)
    (built, answer)
  } catch refusal {
    expect refusal.cause == :too_large
    return
  }

  check_releases(ledger, invoice, decision)
}
