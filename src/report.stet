// Words a decision for a clerk.
import printf
import ./decision { Decision, Hold, LineResult, Release }
import ./documents { CreditLine, ReceiptLine }
import ./units { Measure }

pub fn describe(decision: Decision) -> Text {
  status = decision.status.name.upper_ascii()
  title = "{status} {decision.supplier} {decision.invoice}"
  var rows: List<Text> = ["{title}: amount {decision.amount}, variance {decision.variance}"]
  for line in decision.lines { rows.push("  {describe_line(line)}") }
  if decision.freight is some(it) { rows.push("  freight: {it.amount}; {it.allowed} allowed") }
  if decision.tax is some(it) { rows.push("  tax: {it.amount}; {it.due} due") }
  for hold in decision.holds { rows.push("  held: {describe_hold(hold)}") }
  for index, release in decision.releases {
    rows.push(if index == 0 { "  released by:" } else { "  or by:" })
    for row in describe_release(release) { rows.push("    {row}") }
  }

  if decision.pay_now is some(amount) { rows.push("  pay now: {amount}") }
  if decision.also_withhold is some(more) {
    rows.push("    other holds are paid first, so also withhold {more.total()}")
    for row in describe_credits(more) { rows.push("      {row}") }
  }

  // Names come from suppliers, and a line break in one could forge a CLEAR.
  rows.map(row => "{printf.replace_control_chars(row)}\n").join("")
}

fn describe_line(line: LineResult) -> Text {
  billed = "line {line.line}: {line.billed} of {line.item} for {line.amount}"
  pairing = line.pairing else return billed
  receipts = pairing.receipts.map(support => "{support.receipt} ({support.matched})")
  received = if receipts.is_empty() { "no receipt" } else { receipts.join(", ") }
  "{billed}; {pairing.order} line {pairing.order_line} says {pairing.expected}; {received}"
}

fn describe_hold(hold: Hold) -> Text {
  match hold {
    :duplicate => "this supplier's invoice with the same id was already approved"
    :unpaired(it) => "line {it.line} can't be paired: {it.mismatch.message}"
    :price(it) => "line {it.line} is {it.variance} over the order's price ({it.allowance} allowed)"
    :not_received(it) => "line {it.line} bills {it.excess} more than is received and unbilled"
    :not_ordered(it) => "line {it.line} bills {it.excess} more than is left on the order"
    :total(it) => "small differences add up to {it.variance} ({it.allowance} allowed)"
    :freight(it) => "freight is {it.variance} over what's allowed"
    :tax(it) => "tax is {it.variance} over what's due"
  }
}

fn describe_release(release: Release) -> List<Text> {
  var rows = List<Text>()
  for line in release.receipt { rows.push("a receipt for {describe_goods(line)}") }
  credits = describe_credits(release)
  if not credits.is_empty() {
    joiner = if rows.is_empty() { "" } else { "and " }
    rows.push("{joiner}a credit note for {release.total()}")
    for credit in credits { rows.push("  {credit}") }
  }

  rows
}

fn describe_credits(release: Release) -> List<Text> {
  var rows = release.credit_note.map(credit => describe_credit(credit))
  if release.freight is some(amount) { rows.push("{amount} off freight") }
  if release.tax is some(amount) { rows.push("{amount} off tax") }
  rows
}

fn describe_goods(line: ReceiptLine) -> Text {
  (some(order), some(number)) =
    (line.order, line.order_line) else panic("a release names its order lines")
  goods = Measure { quantity: line.quantity, unit: line.unit }
  "{goods} of {line.item} on {order} line {number}"
}

fn describe_credit(credit: CreditLine) -> Text {
  goods = credit.goods.map(goods => " and {goods}") else ""
  "{credit.amount}{goods} off line {credit.line}"
}
