// Reads a printed report as a clerk would, so that tests can act on just what it shows.
import json
import ./documents { CreditLine, CreditNote }
import ./numbers { Amount }
import ./units { Measure, Quantity }

// Reads the credit notes that the report shows, from the one that needs no receipt on.
pub fn notes_shown(printed: Str) -> List<CreditNote> {
  var notes = List<CreditNote>()
  for row in printed.lines() {
    match row.words().list() {
      ["or", "by:"] => notes.clear()
      [.., "note", "for", _] | [.., "withhold", _] => {
        notes.push(CreditNote { id: "shown {notes.size}", lines: [] })
      }
      [amount, "off", "freight"] => notes[notes.size - 1].freight = printed_amount(amount)
      [amount, "off", "tax"] => notes[notes.size - 1].tax = printed_amount(amount)
      [amount, "off", "line", line] =>
        notes[notes.size - 1].lines.push(printed_credit(line, amount))
      [amount, "and", quantity, unit, "off", "line", line] => {
        goods = Measure { quantity: json.decode<Quantity>(quantity), unit }
        notes[notes.size - 1].lines.push(CreditLine { ..printed_credit(line, amount), goods })
      }
      else => {}
    }
  }

  notes
}

fn printed_amount(word: Str) -> Amount { json.decode<Amount>(word) }

fn printed_credit(line: Str, amount: Str) -> CreditLine {
  CreditLine { line: json.decode<Int>(line), amount: printed_amount(amount) }
}
