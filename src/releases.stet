// Says what would release a held invoice.
import ./accounts { Entry }
import ./credit
import ./decision { Release }
import ./documents { CreditLine }
import ./pairing { Paired }
import ./variance { Line, Tolerances }

pub fn find(paired: [Paired], entries: [Entry], tolerances: Tolerances) -> List<Release> {
  lines = entries.map(entry => entry.line())
  [Release { credit_note: credit_note(paired, lines, tolerances) }]
}

fn credit_note(paired: [Paired], lines: [Line], tolerances: Tolerances) -> List<CreditLine> {
  creditable = List.filled_by(lines.size, index => with_stated_excess(lines[index], paired[index]))
  var note = List<CreditLine>()
  for index, after in credit.corrected(creditable, tolerances) {
    before = lines[index]
    amount = before.amount - after.amount
    goods = if after.quantity < before.quantity {
      paired[index].measure(before.excess())
    } else {
      none
    }

    if amount > 0 or goods is not none { note.push(CreditLine { line: index + 1, amount, goods }) }
  }

  note
}

// If no unit can state a line's excess exactly, a credit note takes back a hair more. The amount
// has to allow for that, or the line could be left a cent over.
fn with_stated_excess(line: Line, paired: Paired) -> Line {
  stated = paired.measure(line.excess())
  count = paired.scale.count(stated.quantity, stated.unit)
    else panic("it's no more than the line first billed")
  Line { ..line, available: max(line.quantity - count, 0) }
}
