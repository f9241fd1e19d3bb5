// Words a decision for a clerk.
import printf
import ./decision { Decision, Hold, LineResult }

pub fn describe(decision: Decision) -> Text {
  status = decision.status.name.upper_ascii()
  title = "{status} {decision.supplier} {decision.invoice}"
  var rows: List<Text> = ["{title}: amount {decision.amount}, variance {decision.variance}"]
  for line in decision.lines { rows.push("  {describe_line(line)}") }
  for hold in decision.holds { rows.push("  held: {describe_hold(hold)}") }

  // Names come from suppliers, and a line break in one could forge a CLEAR.
  rows.map(row => "{printf.replace_control_chars(row)}\n").join("")
}

fn describe_line(line: LineResult) -> Text {
  billed = "line {line.line}: {line.billed} of {line.item} for {line.amount}"
  pairing = line.pairing else return billed
  receipts = pairing.receipts.map(support => "{support.receipt} ({support.matched})")
  received = if receipts.is_empty() { "no receipt" } else { receipts.join(", ") }
  "{billed}; {pairing.order} line {pairing.order_line} says {pairing.expected}; {received}"
}

fn describe_hold(hold: Hold) -> Text {
  match hold {
    :duplicate => "this supplier's invoice with the same id was already approved"
    :unpaired(it) => "line {it.line} can't be paired: {it.mismatch.message}"
    :price(it) => "line {it.line} is {it.variance} over the order's price ({it.allowance} allowed)"
    :not_received(it) => "line {it.line} bills {it.excess} more than is received and unbilled"
    :not_ordered(it) => "line {it.line} bills {it.excess} more than is left on the order"
    :total(it) => "small differences add up to {it.variance} ({it.allowance} allowed)"
  }
}
