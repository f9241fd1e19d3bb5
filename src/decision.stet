// What the library answers for an invoice.
import json { Json }
import ./documents { CreditLine, CreditNote, Id, LineNumber, ReceiptLine }
import ./numbers { Amount, Money, Total }
import ./refusal { Mismatch }
import ./units { Measure, Scale }

pub type Status = clear | hold

pub data Decision {
  supplier: Text,
  invoice: Text,
  status: Status,
  // This includes the freight and the tax. Here and below, amounts and quantities are what's left
  // after the credit notes.
  amount: Amount,
  // The sum of the lines' variances, and what the freight and the tax are over if they're held.
  variance: Money,
  // This is empty if the invoice is clear.
  holds: List<Hold>,
  // Any one of these would clear the invoice. A duplicate has none.
  releases: List<Release>,
  lines: List<LineResult>,
  // Each of these is none if its amount is zero, and for a duplicate.
  freight: Freight?,
  tax: Tax?,
  // The part of a held invoice that can be paid now. Only Books with `short_pay` give it.
  pay_now: Amount? = none,
  // A second note, which comes off as well as the last release. It's given if other holds are paid
  // first and that lowers `pay_now`, or if it's for 0.00 but moves the freight to another order.
  also_withhold: Release? = none,
}

pub Decision is Json

pub type Hold =
  | duplicate  // the supplier's invoice with this id was already approved
  | unpaired(Unpaired)
  | price(Overcharge)
  | not_received(Excess)  // these goods were ordered, but no unbilled receipt has them
  | not_ordered(Excess)   // these goods are more than what's left on the order
  | total(SmallDifferences)
  | freight(Overage)
  | tax(Overage)

pub Hold is Json { tag = :member("reason") }

pub data Unpaired { line: LineNumber, mismatch: Mismatch }
pub data Overcharge { line: LineNumber, variance: Money, allowance: Amount }
pub data Excess { line: LineNumber, excess: Measure }

// The sum of the variances of the lines that pass by themselves.
pub data SmallDifferences { variance: Money, allowance: Amount }

pub data Overage { variance: Money }

// The lines of the documents that would clear a held invoice, and any freight and tax that the
// credit note takes off. If neither document is empty, it takes both.
pub data Release {
  receipt: List<ReceiptLine>,
  credit_note: List<CreditLine>,
  freight: Amount? = none,
  tax: Amount? = none,
}

// Returns the whole credit note, to add to the invoice.
pub fn Release.note(self, id: Id) -> CreditNote {
  CreditNote { id, lines: @credit_note, freight: @freight else 0, tax: @tax else 0 }
}

// What the credit note takes off, with its freight and tax.
pub fn Release.total(self) -> Amount {
  @credit_note.sum(credit => credit.amount) + (@freight else 0) + (@tax else 0)
}

pub data Freight { amount: Amount, allowed: Total }
pub data Tax { amount: Amount, due: Amount }

pub data LineResult {
  line: LineNumber,
  item: Text,
  billed: Measure,
  amount: Amount,
  // The differences against the buyer. For a line with no pairing, that's its whole amount.
  variance: Money,
  pairing: Pairing?,
}

pub data Pairing {
  order: Text,
  order_line: LineNumber,
  // The billed quantity at the order's price.
  expected: Amount,
  // This is negative for an undercharge.
  price_variance: Money,
  // What the goods that no receipt supports would cost at the order's price.
  quantity_variance: Money,
  receipts: List<Support>,
}

// Goods from one receipt that support a line. A held invoice doesn't use them up.
pub data Support { receipt: Text, matched: Measure }

// The goods that are named from one receipt. Each measure may have been rounded up in its sixth
// place, so the true count is between these two.
pub spec fn Pairing.most_from(self, receipt: Text, scale: Scale) -> Int {
  @receipts.sum(each => if each.receipt == receipt {
    scale.steps(each.matched.quantity, each.matched.unit)
  } else {
    0
  })
}

pub spec fn Pairing.least_from(self, receipt: Text, scale: Scale) -> Int {
  @receipts.sum(each => if each.receipt == receipt {
    scale.steps(each.matched.quantity, each.matched.unit) - scale.size_of(each.matched.unit) + 1
  } else {
    0
  })
}
