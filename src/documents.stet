// The documents that a match is made from.
import unicode
import ./numbers { Amount, Percent }
import ./units { Measure, Quantity }

pub type Id = Text where not it.is_blank(), "can't be blank"
pub type UnitPrice = Decimal(6) where it >= 0

// Two ids are the same if their keys are. A document that's typed in twice may differ in case,
// white space or invisible characters.
pub fn id_key(id: Str) -> Text {
  var visible = ""
  for char in id.chars {
    if not char.is_space() and not unicode.is_default_ignorable(char) { visible.push_char(char) }
  }

  unicode.name_key(visible)
}

// A line's position in its document, from 1.
pub type LineNumber = Int where it >= 1

// `freight` is the most that we'll pay over all the order's invoices.
pub data Order {
  id: Id,
  supplier: Text,
  lines: List<OrderLine>,
  freight: Amount = 0,
  tax_percent: Percent = 0,
}

// The price is for one `unit`. Without a `tax_percent`, the line has its order's.
pub data OrderLine {
  item: Text,
  quantity: Quantity,
  unit: Text,
  price: UnitPrice,
  tax_percent: Percent? = none,
}

// In a receipt or an invoice, `order` is the order of each line that doesn't name its own.
pub data Receipt { id: Id, order: Text? = none, lines: List<ReceiptLine> }

// `order_line` is only needed if the order has several lines for the item.
pub data ReceiptLine {
  order: Text? = none,
  order_line: LineNumber? = none,
  item: Text,
  quantity: Quantity,
  unit: Text,
}

pub data Invoice {
  id: Id,
  supplier: Text,
  order: Text? = none,
  lines: List<InvoiceLine>,
  // This is charged to the orders whose goods the lines bill, and to `order` first.
  freight: Amount = 0,
  tax: Amount = 0,
  credit_notes: List<CreditNote> = [],
} where not lines.is_empty(), "an invoice needs at least one line"

// The amount is for the whole line.
pub data InvoiceLine {
  order: Text? = none,
  order_line: LineNumber? = none,
  item: Text,
  quantity: Quantity,
  unit: Text,
  amount: Amount,
}

// Its freight and tax come off the invoice's.
pub data CreditNote { id: Id, lines: List<CreditLine>, freight: Amount = 0, tax: Amount = 0 }

// Takes an amount off a line of the invoice, and with it any goods that are no longer billed.
pub data CreditLine { line: LineNumber, amount: Amount, goods: Measure? = none }
