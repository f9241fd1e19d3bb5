import ./decision { Excess, Overcharge, SmallDifferences, Unpaired }
import ./documents { CreditLine, OrderLine }
import ./refusal { Refund }
import ./units { Factor, Measure, Quantity }
import ./samples { credited, invoice, line, ordered, pieces, receipt, stacked }
import ./variance { Tolerance }

test "boxes that are billed as pieces are paired with their order and receipts" {
  var ledger = ordered()
  ledger.add_receipt(receipt("R1", "bolt", 4, "box"))
  ledger.add_receipt(receipt("R2", "bolt", 6, "box"))
  ledger.add_earlier_invoice(invoice("I1", [line("bolt", 1, "box", 6)]))

  decision = ledger.submit(invoice("I2", [line("bolt", 100, "piece", 50)]))
  expect (decision.status, decision.amount, decision.variance) == (:clear, 50, 0)
  expect decision.holds.is_empty()
  expect decision.lines[0].pairing == Pairing {
    order: "PO1",
    order_line: 1,
    expected: 50,
    price_variance: 0,
    quantity_variance: 0,
    receipts: [
      Support { receipt: "R1", matched: pieces(36) },
      Support { receipt: "R2", matched: pieces(64) },
    ],
  }

  again = ledger.submit(invoice("I3", [line("bolt", 9, "piece", 4.50)]))
  expect again.holds == [:not_received(Excess { line: 1, excess: pieces(1) })]
}

test "a hold states each variance" {
  var ledger = ordered(stacked)
  ledger.add_receipt(receipt("R1", "bolt", 10, "box"))
  decision =
    ledger.submit(invoice("I1", [line("bolt", 250, "piece", 130), line("freight", 1, "each", 20)]))
  expect (decision.status, decision.variance) == (:hold, 90)
  expect decision.holds == [
    :price(Overcharge { line: 1, variance: 5, allowance: 2.50 }),
    :not_received(Excess { line: 1, excess: pieces(120) }),
    :not_ordered(Excess { line: 1, excess: pieces(10) }),
    :unpaired(Unpaired { line: 2, mismatch: :not_on_order }),
  ]
}

test "small differences are held for their sum" {
  var ledger = ordered(stacked)
  ledger.add_receipt(receipt("R1", "bolt", 20, "box"))
  ledger.add_receipt(receipt("R2", "resin", 100, "kg"))
  bill = invoice("I1", [line("bolt", 20, "box", 122), line("resin", 101.01, "kg", 101.01)])
  expect ledger.submit(bill).holds == [:total(SmallDifferences { variance: 3.01, allowance: 3 })]
}

test "an invoice is paid once, however its id is typed, but a held one may come back" {
  var ledger = ordered()
  bolts = [line("bolt", 5, "box", 30)]
  expect ledger.submit(invoice("inv-1", bolts)).status == :hold
  ledger.add_receipt(receipt("R1", "bolt", 20, "box"))
  expect ledger.submit(invoice("inv-1", bolts)).status == :clear
  expect ledger.submit(invoice(" INV-1", bolts)).holds == [:duplicate]
  expect ledger.add_earlier_invoice(invoice("inv-1", bolts)) fails Refusal {
    cause: :repeated_id,
    ..,
  }
}

test "an invoice that was paid ahead of its goods takes the next receipt" {
  var ledger = ordered()
  ledger.add_earlier_invoice(invoice("I1", [line("bolt", 5, "box", 30)]))
  ledger.add_receipt(receipt("R1", "bolt", 5, "box"))
  expect ledger.submit(invoice("I2", [line("bolt", 5, "box", 30)])).status == :hold
}

test "an excess that costs nothing comes out of the next delivery, and needs some goods behind it" {
  var ledger = ordered()
  ledger.add_receipt(receipt("R1", "resin", 100, "kg"))
  expect ledger.submit(invoice("I1", [line("resin", 100.004, "kg", 100)])).status == :clear
  expect ledger.submit(invoice("I2", [line("resin", 0.001, "kg", 0)])).status == :hold

  ledger.add_receipt(receipt("R2", "resin", 10, "kg"))
  held = ledger.submit(invoice("I3", [line("resin", 10.005, "kg", 10.01)]))
  expect held.holds
    == [:not_received(Excess { line: 1, excess: Measure { quantity: 0.009, unit: "kg" } })]
}

test "a record that can't be trusted is refused whole" {
  var ledger = ordered()
  ledger.add_receipt(receipt("R1", "bolt", 1, "box"))
  expect ledger.add_receipt(receipt("r1", "bolt", 1, "box")) fails Refusal {
    cause: :repeated_id,
    ..,
  }

  var mixed = receipt("R2", "bolt", 1, "box")
  mixed.lines += receipt("R2", "bolt", 1, "sack").lines
  expect ledger.add_receipt(mixed) fails Refusal {
    place: "receipt R2, line 2",
    cause: :unpaired(:no_conversion),
  }

  expect ledger.add_earlier_invoice(invoice("I1", [
    line("bolt", 1, "box", 6),
    line("nut", 1, "box", 6),
  ])) fails Refusal { place: "invoice I1, line 2", cause: :unpaired(:not_on_order) }

  expect ledger.submit(invoice("I1", [line("bolt", 13, "piece", 6.50)])).holds
    == [:not_received(Excess { line: 1, excess: pieces(1) })]
}

test "amounts whose sum would overflow are refused" {
  huge = line("bolt", 1, "box", 50_000_000_000_000_000)
  var ledger = ordered()
  expect ledger.submit(invoice("I1", [huge, huge])) fails Refusal { cause: :too_large, .. }
}

test "an everyday quantity clears, though its item has a density in pounds to the gallon" {
  (density, kilos): (Factor, Quantity) = each((8.3454, 1_000_000), (8.345404452, 100))
  conversions = [
    Conversion { unit: "lb", equals: 0.45359237, of: "kg" },
    Conversion { unit: "gal", equals: 3.785411784, of: "l" },
    Conversion { item: "water", unit: "gal", equals: density, of: "lb" },
  ]
  var ledger = Ledger(conversions, Tolerances {})
  water = OrderLine { item: "water", quantity: kilos, unit: "kg", price: 0 }
  ledger.add_order(Order { id: "PO1", supplier: "Acme", lines: [water] })
  ledger.add_receipt(receipt("R1", "water", kilos, "kg"))
  expect ledger.submit(invoice("I1", [line("water", kilos, "kg", 0)])).status == :clear
}

test "goods whose running totals would overflow are refused" {
  // 10,000 of the largest unit are the most that can be counted.
  conversions = [("a", "b"), ("b", "c"), ("c", "d")].map(((unit, of)) => Conversion {
    unit,
    equals: 1_000_000_000,
    of,
  })

  var ledger = Ledger(conversions, Tolerances {})
  dust = OrderLine { item: "dust", quantity: 10_000, unit: "a", price: 0 }
  ledger.add_order(Order { id: "PO1", supplier: "Acme", lines: [dust] })

  var twice = receipt("R1", "dust", 10_000, "a")
  twice.lines += copy twice.lines
  ledger.add_receipt(twice)
  expect ledger.add_receipt(receipt("R2", "dust", 1, "d")) fails Refusal { cause: :too_large, .. }

  most = line("dust", 10_000, "a", 0)
  speck = line("dust", 1, "d", 0)
  expect ledger.submit(invoice("I1", [most, speck])) fails Refusal { cause: :too_large, .. }
  expect ledger.submit(invoice("I1", [most])).status == :clear
  ledger.add_earlier_invoice(invoice("I2", [most]))
  expect ledger.add_earlier_invoice(invoice("I3", [speck])) fails Refusal { cause: :too_large, .. }
  expect ledger.submit(invoice("I3", [most])).status == :hold
}

test "a credit note takes money and goods off its invoice" {
  var ledger = ordered()
  ledger.add_receipt(receipt("R1", "bolt", 55, "piece"))
  bill = credited(invoice("I1", [line("bolt", 5, "box", 31)]), [CreditLine { line: 1, amount: 1 }])
  expect ledger.submit(bill).holds == [:not_received(Excess { line: 1, excess: pieces(5) })]

  decision = ledger.submit(credited(bill, [CreditLine { line: 1, amount: 2.50, goods: pieces(5) }]))
  expect (decision.status, decision.amount) == (:clear, 27.50)
  expect decision.lines[0].billed == pieces(55)
}

test "goods that were credited on an earlier invoice can be billed again" {
  var ledger = ordered()
  ledger.add_receipt(receipt("R1", "bolt", 1, "box"))
  first = invoice("I1", [line("bolt", 1, "box", 6)])
  ledger.add_earlier_invoice(credited(first, [CreditLine { line: 1, amount: 1, goods: pieces(2) }]))
  expect ledger.submit(invoice("I2", [line("bolt", 3, "piece", 1.50)])).status == :hold
  expect ledger.submit(invoice("I2", [line("bolt", 2, "piece", 1)])).status == :clear
}

test "a refusal for unrefunded goods names their line, and leaves the ledger as it was" {
  var ledger = ordered()
  ledger.add_receipt(receipt("R1", "bolt", 1, "box"))
  before = copy ledger
  paid = invoice("E1", [line("resin", 5, "kg", 5), line("bolt", 1, "box", 6)])
  overpaid = CreditLine { line: 1, amount: 2, goods: Measure { quantity: 1, unit: "kg" } }
  short = CreditLine { line: 2, amount: 0.98, goods: pieces(2) }
  expect ledger.add_earlier_invoice(credited(paid, [overpaid, short])) fails Refusal {
    place: "invoice E1, line 2",
    cause: :unrefunded(Refund { amount: 0.98, cost: 1 }),
  }

  expect ledger == before
  ledger.add_earlier_invoice(credited(paid, [overpaid, CreditLine { ..short, amount: 0.99 }]))
}

test "the invoice tolerance doesn't excuse a refund, nor does the price one if no goods are left" {
  (tolerances, taken): (Tolerances, Quantity) = each(
    (Tolerances { invoice: Tolerance { amount: 10 } }, 2),
    (Tolerances { price: Tolerance { amount: 10 }, invoice: Tolerance { amount: 10 } }, 12),
  )
  var ledger = ordered(tolerances)
  paid = invoice("E1", [line("bolt", 1, "box", 6)])
  short = CreditLine { line: 1, amount: 0, goods: pieces(taken) }
  expect ledger.add_earlier_invoice(credited(paid, [short])) fails Refusal {
    cause: :unrefunded(_),
    ..,
  }
}

test "a credit that's rounded up only has to refund the goods that the line had" {
  var ledger = ordered()
  dear = OrderLine { item: "bolt", quantity: 1, unit: "box", price: 120_000 }
  ledger.add_order(Order { id: "PO2", supplier: "Acme", lines: [dear] })
  paid = Invoice { ..invoice("E1", [line("bolt", 5, "piece", 50_100)]), order: "PO2" }

  // As it's written, this quantity would cost 50,000.04.
  goods = Measure { quantity: 0.416667, unit: "box" }
  short = CreditLine { line: 1, amount: 49_999.98, goods }
  expect ledger.add_earlier_invoice(credited(paid, [short])) fails Refusal {
    cause: :unrefunded(Refund { amount: 49_999.98, cost: 50_000 }),
    ..,
  }

  ledger.add_earlier_invoice(credited(paid, [CreditLine { ..short, amount: 49_999.99 }]))
}

test "a credit note that doesn't fit its invoice is refused" {
  var ledger = ordered()
  bill = invoice("I1", [line("bolt", 5, "piece", 2.50)])
  expect ledger.submit(credited(bill, [CreditLine { line: 2, amount: 1 }])) fails Refusal {
    place: "invoice I1, credit note C1",
    cause: :no_such_line,
  }

  expect ledger.submit(credited(bill, [CreditLine { line: 1, amount: 2.51 }])) fails Refusal {
    cause: :over_credited,
    ..,
  }

  expect ledger.submit(credited(bill, [
    CreditLine { line: 1, amount: 1, goods: pieces(6) },
  ])) fails Refusal { cause: :over_credited, .. }

  in_kg = CreditLine { line: 1, amount: 1, goods: Measure { quantity: 1, unit: "kg" } }
  expect ledger.submit(credited(bill, [in_kg])) fails Refusal {
    cause: :unpaired(:no_conversion),
    ..,
  }

  var twice = credited(bill, [CreditLine { line: 1, amount: 1 }])
  twice.credit_notes += copy twice.credit_notes
  expect ledger.submit(twice) fails Refusal { cause: :repeated_id, .. }
}

test "a credit for all of a line's goods may be rounded up, but no further" {
  var ledger = ordered()
  bill = invoice("I1", [line("bolt", 5, "piece", 2.50)])
  all = CreditLine { line: 1, amount: 2.50, goods: Measure { quantity: 0.416667, unit: "box" } }
  more = CreditLine { ..all, goods: Measure { quantity: 0.416668, unit: "box" } }
  expect ledger.submit(credited(bill, [more])) fails Refusal { cause: :over_credited, .. }
  expect ledger.submit(credited(bill, [all])).status == :clear
}

// What a reader sees in an id. Each has two spellings, which differ in case or in how an accent is
// typed.
table Sign | one: Str   | other: Str {
  letter   | "i"        | "I"
  accented | "\u{e9}"   | "E\u{301}"
  plain    | "e"        | "E"
  greek    | "\u{3c2}"  | "\u{3a3}"
  digit    | "1"        | "1"
  zero     | "0"        | "0"
  hyphen   | "-"        | "-"
  dash     | "\u{2013}" | "\u{2013}"
  slash    | "/"        | "/"
  dot      | "."        | "."
  bar      | "_"        | "_"
}

// White space, and then default ignorable characters, from all over Unicode.
const unseen = " \t\n\u{b}\r\u{85}\u{a0}\u{1680}\u{2003}\u{2028}\u{202f}\u{3000}"
  + "\u{ad}\u{34f}\u{61c}\u{115f}\u{180e}\u{200b}\u{200d}\u{200e}\u{202e}\u{2060}\u{3164}"
  + "\u{fe0f}\u{feff}\u{ffa0}\u{1d173}\u{e0001}\u{e0100}"

// Which signs have their other spelling, and where unseen characters go.
data Typing { respelled: [Bool; 4], slips: List<(u8, u8)> }
type Signs = List<Sign> where 1 <= it.size <= 4

fn Typing.id(self, signs: Signs) -> Id {
  var chars = List<Char>()
  for index, sign in signs {
    chars += (if @respelled[index] { sign.other } else { sign.one }).char_list()
  }

  choices = unseen.char_list()
  for (at, which) in @slips {
    chars.insert(Int(at) % (chars.size + 1), choices[Int(which) % choices.size])
  }

  chars.map(char => "{char}").join("")
}

fn is_repeat(enter: fn() fails Refusal) -> Bool {
  enter() catch refusal {
    expect refusal.cause == :repeated_id
    return true
  }

  false
}

test "two documents have the same id exactly when a reader sees the same signs" (
  signs: Signs,
  others: Signs?,
  typings: (Typing, Typing),
) {
  first = typings.0.id(signs)
  second = typings.1.id(others else signs)
  is_same = signs == (others else signs)

  var ledger = ordered()
  ledger.add_receipt(receipt(first, "bolt", 5, "box"))
  expect is_repeat(() => ledger.add_receipt(receipt(second, "bolt", 5, "box"))) == is_same

  bolts = [line("bolt", 1, "box", 6)]
  notes = [first, second].map(id => CreditNote { id, lines: [] })
  noted = Invoice { ..invoice("noted", bolts), credit_notes: notes }
  expect is_repeat(() => { _ = ledger.submit(noted) }) == is_same

  expect ledger.submit(invoice(first, bolts)).status == :clear
  var next_run = copy ledger
  expect ledger.submit(invoice(second, bolts)).holds.has(:duplicate) == is_same
  expect is_repeat(() => next_run.add_earlier_invoice(invoice(second, bolts))) == is_same
}
