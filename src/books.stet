// Matches a whole batch of invoices in one call.
import json { Json }
import ./decision { Decision }
import ./documents { Invoice, Order, Receipt }
import ./ledger { Ledger }
import ./units { Conversion }
import ./variance { Tolerances }

pub data Books {
  conversions: List<Conversion> = [],
  tolerances: Tolerances = Tolerances {},
  orders: List<Order>,
  receipts: List<Receipt>,
  // Those that are already paid or approved. There's no default, so that they can't be forgotten.
  earlier_invoices: List<Invoice>,
  invoices: List<Invoice>,
  // Whether to say what can be paid now on each held invoice.
  short_pay: Bool = false,
}

pub Books is Json

// Unknown fields are refused, since a misspelled one would otherwise change what's paid.
pub fn Books.from_json(source: [u8]) -> Books { json.decode_strict<Books>(source) }

// Decides the new invoices in their order, so the first to clear gets the goods. Each hold allows
// for all the invoices that clear, so its releases still work once those are paid.
pub fn Books.decide(self) -> List<Decision> {
  var ledger = Ledger(@conversions, @tolerances)
  for order in @orders { ledger.add_order(order) }
  for receipt in @receipts { ledger.add_receipt(receipt) }
  for invoice in @earlier_invoices { ledger.add_earlier_invoice(invoice) }
  var decisions = @invoices.map(invoice => ledger.submit(invoice))

  // A later invoice may have taken a held one's goods, its freight or its id. That never clears it,
  // as `held_stays_held` proves.
  for index, edit decision in decisions {
    if decision.status == :hold { decision = ledger.submit(@invoices[index]) }
  }

  // The holds are final by now, so these payments change nothing else that a decision says.
  if @short_pay {
    for index, edit decision in decisions {
      if decision.status == :hold {
        payment = ledger.short_pay(@invoices[index], decision)
        decision.pay_now = payment?.amount else 0
        decision.also_withhold = payment?.also_withhold
      }
    }
  }

  decisions
}
