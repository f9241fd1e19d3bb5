// What the generated tests check of every decision.
import ./decision { Decision, Overage, Release }
import ./documents { Invoice, Receipt }
import ./ledger { Ledger }
import ./samples { with_note }

// Tries each release on its own copy of the ledger.
pub fn check_releases(ledger: Ledger, invoice: Invoice, decision: Decision) {
  is_clear = decision.status == :clear
  expect decision.holds.is_empty() == is_clear
  expect decision.releases.is_empty() == (is_clear or decision.holds == [:duplicate])
  for release in decision.releases {
    var trial = copy ledger
    trial.add_receipt(Receipt { id: "suggested", lines: release.receipt })

    // It takes off no more freight than it has to, and no tax that would have passed.
    if release.freight is some(off) {
      less = trial.submit(with_note(invoice, Release { ..release, freight: off - 0.01 }))
      expect less.holds == [:freight(Overage { variance: 0.01 })]
    }

    if release.tax is some(off) {
      less = trial.submit(with_note(invoice, Release { ..release, tax: none }))
      expect less.holds == [:tax(Overage { variance: off })]
    }

    released = trial.submit(with_note(invoice, release))
    expect released.status == :clear
    for credit in release.credit_note { expect released.lines[credit.line - 1].variance == 0 }
  }

  // A hold that's paid by itself gets all but the credit note that needs no receipt, unless that
  // leaves less than 1% of its goods. Then it gets nothing, and uses up nothing.
  if decision.releases.last() is some(release) {
    var trial = copy ledger, credited_in_full = copy ledger
    paid = trial.short_pay(invoice, decision)?.amount else 0
    kept = goods_cents(credited_in_full.submit(with_note(invoice, release)))
    if 100 * kept < goods_cents(decision) {
      expect paid == 0 and trial == ledger
    } else {
      expect paid == decision.amount - release.total()
    }
  }
}

fn goods_cents(decision: Decision) -> i128 {
  decision.lines.sum(line => line.pairing?.expected else 0).units
}
