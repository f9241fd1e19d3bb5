// Tests a Ledger on generated histories, one document at a time.
import ./checks { check_releases }
import ./decision { Overage }
import ./documents { CreditLine, Invoice, InvoiceLine }
import ./generators {
  Billed, Draft, Goods, Heading, Part, Pieces, Surcharge, freight_of, ledger_of_parts,
  opening_stock, orders_of_parts, receipt_of,
}
import ./model { Limits, Model, cost, exact, stated, verdict_of }
import ./numbers { Amount }
import ./samples { credited, with_note }

type Step = receive(Goods, Goods?) | earlier(Draft) | submit(Draft)

test "decisions agree with the model, and every release works" (
  limits: Limits,
  stock: [Pieces; 5],
  steps: List<Step>,
) {
  var ledger = ledger_of_parts(limits), model = Model(limits, orders_of_parts())
  opening = receipt_of("opening", opening_stock(stock))
  ledger.add_receipt(opening)
  model.add_receipt(opening)
  for index, step in steps {
    id = "{index}"
    match step {
      :receive(first, second) => {
        receipt = receipt_of(id, [first] + [second].filter_map(goods => goods))
        ledger.add_receipt(receipt)
        model.add_receipt(receipt)
      }
      :earlier(draft) => {
        invoice = draft.invoice(id)
        model.add_earlier_invoice(invoice) catch expected {
          expect ledger.add_earlier_invoice(invoice) fails refusal and refusal == expected
          continue
        }

        ledger.add_earlier_invoice(invoice)
      }
      :submit(draft) => {
        invoice = draft.invoice(id)
        decision = ledger.submit(invoice)
        expect verdict_of(decision) == model.submit(invoice)
        check_releases(ledger, invoice, decision)
        if draft.is_corrected and decision.releases.last() is some(release) {
          corrected = with_note(invoice, release)
          expect verdict_of(ledger.submit(corrected)) == model.submit(corrected)
        }
      }
    }
  }
}

// An invoice's freight, and the orders that it could be charged to.
data FreightPaid { freight: Amount, reach: Set<Text>, is_earlier: Bool }

fn is_own_order(id: Str, invoice: Invoice) -> Bool {
  Part.all.any(part => part.order == id and part.supplier == invoice.supplier)
}

test "however freight is split, none clears that takes its orders' total above what they allow" (
  limits: Limits,
  drafts: List<(Draft, Surcharge, Bool)>,
) {
  var ledger = ledger_of_parts(limits), paid = List<FreightPaid>()
  model = Model(limits, orders_of_parts())
  for part in Part.all {
    goods = Goods { part, pieces: 16, in_boxes: false, is_numbered: false }
    ledger.add_receipt(receipt_of(part.name, [goods, goods, goods]))
  }

  for index, (draft, surcharge, is_earlier) in drafts {
    var invoice = Draft { ..draft, surcharge }.invoice("{index}")
    if is_earlier {
      ledger.add_earlier_invoice(invoice) catch _ { continue }
    } else {
      var decision = ledger.submit(invoice)
      if decision.releases.last() is some(release) {
        invoice = with_note(invoice, release)
        decision = ledger.submit(invoice)
      }

      if decision.status == :hold { continue }
    }

    // Freight that has only one order to go to is all that order's, even on an earlier invoice.
    freight = invoice.freight - invoice.credit_notes.sum(note => note.freight)
    var reach = Set.of(model.billed_orders(invoice))
    if is_earlier and invoice.order is some(own) and is_own_order(own, invoice) {
      _ = reach.add(own)
    }

    if not is_earlier or reach.size == 1 { paid.push(FreightPaid { freight, reach, is_earlier }) }
    if is_earlier or freight == 0 { continue }

    within =
      paid.filter(each => reach.has_all(each.reach) and (reach.size == 1 or not each.is_earlier))
    expect within.sum(each => each.freight) <= reach.keys().sum(id => freight_of(id))
  }
}

type BilledParts = List<Part> where 1 <= it.size <= 4

test "an invoice clears with all the freight that its goods' orders allow, wherever it names them" (
  parts: BilledParts,
  heading: Heading,
) {
  deliveries = parts
    .filter(part => part.supplier == parts[0].supplier)
    .map(part => Goods { part, pieces: 1, in_boxes: false, is_numbered: true })
  var ledger = ledger_of_parts(exact)
  ledger.add_receipt(receipt_of("R1", deliveries))
  lines = deliveries.map(goods => InvoiceLine {
    ..samples.line(goods.part.item, 1, "piece", Amount.units(cost(goods.part.cents_a_box, 1))),
    order: goods.part.order,
    order_line: goods.part.number,
  })

  freight = orders_of_parts()
    .filter(order => lines.any(line => line.order == order.id))
    .sum(order => order.freight)
  invoice = Invoice {
    id: "I1",
    supplier: parts[0].supplier,
    order: heading.order(),
    lines,
    freight,
  }

  expect ledger.submit(Invoice { ..invoice, freight: freight + 0.01 }).holds
    == [:freight(Overage { variance: 0.01 })]
  expect ledger.submit(invoice).status == :clear
}

// A credit note that asks for more than its line has left takes all of it.
data Takeback { pieces: Pieces, in_boxes: Bool, cents: u16 }

test "whatever an earlier invoice's notes say, no more is paid than the goods that arrived cost" (
  goods: Goods,
  takebacks: List<Takeback>,
) {
  at_cost = Draft {
    number: none,
    line: Billed { goods, markup: 0 },
    others: (none, none),
    stray: none,
    is_corrected: false,
  }

  var earlier = at_cost.invoice("E1"), pieces: Int = goods.pieces, paid = at_cost.line.cents()
  for takeback in takebacks {
    taken = min(takeback.pieces, pieces)
    refund = min(Int(takeback.cents), paid)
    pieces -= taken
    paid -= refund
    earlier = credited(earlier, [
      CreditLine {
        line: 1,
        amount: Amount.units(refund),
        goods: stated(taken, if takeback.in_boxes { "box" } else { "piece" }),
      },
    ])
  }

  var ledger = ledger_of_parts(exact)
  ledger.add_receipt(receipt_of("R1", [goods]))
  before = copy ledger
  ledger.add_earlier_invoice(earlier) catch _ {
    expect ledger == before
    return
  }

  // The supplier tries for as much as it can get. A cent is allowed for rounding.
  for count in reverse 1..=goods.pieces {
    var again = copy at_cost
    again.line.goods.pieces = count
    decision = ledger.submit(again.invoice("{count}"))
    if decision.status == :clear {
      paid += decision.amount.units
      break
    }
  }

  expect paid <= cost(goods.part.cents_a_box, goods.pieces) + 1
}
