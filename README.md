# Three Way Invoice Match

This program helps an accounts payable clerk to pay only for goods that were ordered and arrived. It compares each new invoice from a supplier with the purchase orders and with the receipts, which record the goods that came in. It then clears the invoice for payment, or holds it and says why. It's a library, with a small command that drives it.

The report and this page use a few words in a sense of their own:

- **The books** are the program's input. They're one JSON file, with the orders, the receipts, the earlier invoices that you've already paid or approved, and the new invoices.
- A line of an invoice or a receipt is **paired** when the program has found the one order line that it's for. Their units may differ, as when boxes are billed as pieces.
- An invoice's **variance** is what it charges beyond what the orders and receipts support. A **tolerance** is how much of that you're willing to pay anyway.
- A **release** is what would clear a held invoice. It's a receipt for the missing goods, a credit note from the supplier, or both.

## A first run

In [examples/first.json](examples/first.json), 20 boxes of bolts were ordered at 6.00 a box, and 8 have arrived. Acme has sent two invoices for 5 boxes each, and the first one counts them in pieces.

    {
      "conversions": [{"item": "bolt", "unit": "box", "equals": 12, "of": "piece"}],
      "orders": [
        {"id": "PO1", "supplier": "Acme", "lines": [
          {"item": "bolt", "quantity": 20, "unit": "box", "price": 6}
        ]}
      ],
      "receipts": [
        {"id": "R1", "order": "PO1", "lines": [{"item": "bolt", "quantity": 8, "unit": "box"}]}
      ],
      "earlier_invoices": [],
      "invoices": [
        {"id": "I1", "supplier": "Acme", "order": "PO1", "lines": [
          {"item": "bolt", "quantity": 60, "unit": "piece", "amount": 30}
        ]},
        {"id": "I2", "supplier": "Acme", "order": "PO1", "lines": [
          {"item": "bolt", "quantity": 5, "unit": "box", "amount": 30}
        ]}
      ]
    }

Build the command, and give it that file:

    stet build
    tmp/main examples/first.json

It prints this report:

    CLEAR Acme I1: amount 30.00, variance 0.00
      line 1: 60 piece of bolt for 30.00; PO1 line 1 says 30.00; R1 (60 piece)
    HOLD Acme I2: amount 30.00, variance 12.00
      line 1: 5 box of bolt for 30.00; PO1 line 1 says 30.00; R1 (3 box)
      held: line 1 bills 2 box more than is received and unbilled
      released by:
        a receipt for 2 box of bolt on PO1 line 1
      or by:
        a credit note for 12.00
          12.00 and 2 box off line 1

I1 agrees with the order and uses up 5 of the 8 boxes, so you can pay it. That leaves only 3 boxes for I2, which is held until 2 more arrive or Acme takes them off with a credit note.

The command exits with 0 if every invoice is clear, 1 if any is held, 2 if the input is refused, and 3 if its output was lost. It reads standard input if you name no file, and with `--json` it prints the decisions as JSON.

## From one run to the next

The program saves nothing, so it only knows what you've paid if the books say so. Keep them up to date like this:

1. Add any new orders and receipts to the books, and put the new invoices in `invoices`. If a supplier has sent a credit note, add it to its invoice's `credit_notes`.
2. Run the command.
3. Pay each invoice that cleared, and move it to the end of `earlier_invoices` as it is, with its credit notes. Move these invoices in their order, since one that's moved gets the goods ahead of any that's left behind.
4. If you [pay part of a held invoice](#paying-part-of-a-held-invoice), pay its `pay now`, and enter what you withheld in its `credit_notes`:
   - First enter the suggested note that needs no receipt, which is the last release. Enter it as it's written, with its goods, freight and tax. Don't enter it again if the supplier sends its own.
   - If the report says to "also withhold" something, enter that as a second note, even if it's for 0.00.
   - Then move the invoice to `earlier_invoices`, after those that cleared. Move part-paid invoices in their order too. Goods that their notes take back can be billed on a new invoice when they arrive.
5. Leave the other held invoices in `invoices`, including any whose `pay now` is 0.00. They're decided again in the next run. Nothing releases a duplicate, so you can take that out.

## What you can rely on

A rule that's proved holds for every input, and one that's tested has only been tried on examples and generated cases. The proofs are about the library's `Ledger`, which matches one document at a time. [The last section](#whats-proved-and-whats-tested) says exactly what each one covers, down to its rounding.

| Rule | Proved or tested |
|-|-|
| An invoice clears exactly when it isn't a duplicate, it's within the tolerances, and its freight and tax pass. | Proved |
| A new invoice is never matched with goods that another has used up, unless a credit note took them back. | Proved |
| Small differences cause a hold if their sum is over the invoice tolerance. | Proved |
| No invoice that clears, or is paid in part, takes an order over its freight. | Proved |
| The suggested credit note that needs no receipt clears the invoice. | Proved |
| A hold is never paid more than its amount less that note. | Proved |
| The same goods get the same status, amount and variance in any unit. | Proved |
| A release with a receipt clears the invoice. | Only tested |
| A hold or a refusal gives the right reasons. | Only tested |
| An id that's retyped in another case, or with spaces, is still a duplicate. | Only tested |
| The command reads the books, runs them in the right order and prints the report correctly. | Only tested |

## The books

[examples/books.json](examples/books.json) is a fuller example, with tolerances and an earlier invoice, and [examples/books.txt](examples/books.txt) is its report. In this table, a `?` marks what may be left out.

| Part | Fields |
|-|-|
| `conversions`? | `item`?, `unit`, `equals`, `of`. They chain and work both ways. One with no item holds for every item. |
| `tolerances`? | `price`? for each line and `invoice`? for the sum of all the differences, each with `percent`? and `amount`?; and `quantity_percent`? for each line. If a tolerance has both limits, both apply. If it has neither, it's zero, so the line tolerances need an `invoice` one to be of use. |
| `orders` | `id`, `supplier`, `freight`?, `tax_percent`?, and `lines` of `item`, `quantity`, `unit`, the `price` of one unit and `tax_percent`? |
| `receipts` | `id`, `order`?, and `lines` of `item`, `quantity` and `unit` |
| `earlier_invoices`, `invoices` | `id`, `supplier`, `order`?, `freight`?, `tax`?, `credit_notes`?, and `lines` of `item`, `quantity`, `unit` and the line's whole `amount` |
| An invoice's `credit_notes` | `id`, `freight`?, `tax`?, and `lines`, which may be empty, of `line`, `amount` and `goods`?, which has a `quantity` and a `unit` |
| `short_pay`? | `true` to say what can be paid now on each hold, or `false` |

A line of a receipt or an invoice may name its own `order`, and needs an `order_line` if the order has several lines for its item. Lines count from 1. Amounts have up to 2 decimal places, percentages 4, quantities and prices 6, and conversions 9. With `--json`, a release's `receipt` and `credit_note` can be used as the `lines` of those documents, and its `freight` and `tax` go on the credit note too.

The ids of invoices, receipts and credit notes are compared without case, white space or invisible characters, so `INV1` repeats `inv 1`. Hyphens and other marks count, so `INV-1` is another invoice, as is one with a look-alike letter.

A line that bills a little more than arrived needs no tolerance if both quantities cost the same to the cent, as when 100 kg at 2.00 are billed as 220.4623 lb. The excess comes out of the next delivery. That doesn't apply to free goods, or if none have arrived.

Goods that an earlier invoice's credit notes take back can be billed again. So if the notes refund too little for them, and that leaves the line over the price tolerance, the books are refused until the note is put right:

    invoice-match: invoice E1, line 1: its credit notes take back goods that cost 60.00, but refund only 0.00 for them

## Freight and tax

Enter freight and tax in an invoice's `freight` and `tax`, and not as lines. An order's `freight` is the most that's paid over all its invoices, and its `tax_percent` is for that freight and for each line that has no rate of its own. All of these default to zero, so an order that gives neither allows no freight and no tax.

In [examples/freight.json](examples/freight.json), the order allows 40.00 of freight and has 20% tax, and I1 clears with 25.00 of that freight. [The report](examples/freight.txt) goes on:

    HOLD Acme I2: amount 104.00, variance 12.00
      line 1: 10 box of bolt for 60.00; PO1 line 1 says 60.00; R1 (10 box)
      freight: 25.00; 15.00 allowed
      tax: 19.00; 17.00 due
      held: freight is 10.00 over what's allowed
      held: tax is 2.00 over what's due
      released by:
        a credit note for 14.00
          10.00 off freight
          4.00 off tax

The note takes off 4.00 of tax, since the freight that it takes off was taxed too.

- **Freight** is charged to the orders whose goods the invoice bills, each up to what it has left, so an invoice for two orders is allowed the freight of both. Its own `order` goes first if it's one of them, and the others follow the order of its lines. An earlier invoice's freight is spread in the same way, and any rest goes to its own order. The books are refused if it has neither such goods nor an order of its supplier.
- **Tax** is due on what's billed, and is rounded once. It passes up to the sum with each line's tax, and the freight's, rounded up to the cent. Too little tax is never a hold. Freight has the rate of the invoice's own `order`, or with no order of its supplier, that of its first paired line's order.
- Neither gets any of the tolerances, or uses them up.

With `--json`, a decision ends with `freight` (`amount`, `allowed`) and `tax` (`amount`, `due`), and a release with the amounts `freight` and `tax`. Each is left out if its amount is zero, and a duplicate has neither. Their holds have the `reason` "freight" or "tax", and a `variance`.

## Paying part of a held invoice

With `"short_pay": true` in the books, each hold ends with `pay now`, which is its undisputed part. [examples/short_pay.json](examples/short_pay.json) gives [a report](examples/short_pay.txt) that begins:

    HOLD Acme I1: amount 65.00, variance 5.00
      line 1: 10 box of bolt for 65.00; PO1 line 1 says 60.00; R1 (10 box)
      held: line 1 is 5.00 over the order's price (0.00 allowed)
      released by:
        a credit note for 5.00
          5.00 off line 1
      pay now: 60.00

That's the amount less the suggested credit note that needs no receipt, which is the last one, with its freight and tax. It's 0.00 for a duplicate, and if the whole invoice is in dispute. It's also 0.00 if the goods that would be paid for cost less than 1% of those that are billed, at the order's price, so that what rounding leaves of a delivery doesn't get freight paid. With `--json`, a held decision ends with `pay_now`, and any `also_withhold` after it. Nothing else changes, so the exit code is still 1.

Two holds are never paid for the same goods or freight, or under the same id. The one that's listed first gets them, so a later one's figure can be lower than its amount less its note. In the example, 15 boxes arrived and I1 is paid for 10. So I2, which also bills 10, is paid 30.00 for the other 5, though its note only takes 6.00 off 66.00. The report shows the rest as a second note:

      pay now: 30.00
        other holds are paid first, so also withhold 30.00
          30.00 and 5 box off line 1

With `--json`, the second note is `also_withhold`, in the form of a release. Step 4 of [the routine](#from-one-run-to-the-next) says how to record these payments.

## Limits

**Credit notes and short payments**
- A credit that's entered twice, under two ids or on two invoices, frees its goods twice. So don't enter the supplier's note as well as the one that you withheld.
- A note only frees the goods that it names. If you enter just the amount that was withheld, or leave out a second note, the unpaid goods count as paid for, and a later invoice for them is held.
- An overcharged earlier invoice can free goods that it's still paid for. If it bills 10 boxes at twice their price, and a note takes off half the amount and all 10 boxes, they can be billed again. Enter a price credit without `goods`.
- Money that's withheld on price can't be paid later through the program, even if the order's price is corrected. An invoice for just the difference, with no goods, is held.

**Freight**
- The 1% rule only applies to `pay now`. Any goods at all bring an invoice that clears all the freight that's left, and so does a suggested note that leaves a trace of them, if the supplier sends it.
- From 1% of its goods up, a hold is paid all the freight that's allowed, and not a share. Below 1% it's paid nothing, even for a real delivery. A hold whose goods are all free is never below 1%.
- The 1% is taken over the whole invoice, so a trace of a second order's goods brings that order's freight.
- Freight isn't divided by the goods, and is never moved once it's charged. An invoice for two orders can use up the first one's freight, and a later invoice for that order is then held, though the second has some left. The report gives only the sum that's allowed.
- All of an invoice's freight is taxed at one rate, even if its orders' rates differ.

**Tax, tolerances and rounding**
- A note only takes off tax that would be above the limit. So on a long or an undertaxed invoice, `pay now` can include tax on goods that haven't come. That tax can be paid again when they're billed again, as can any that an earlier invoice's note didn't take back.
- Give a tolerance a `percent` as well as an `amount`. An amount alone isn't limited by the line's cost, so with price and invoice tolerances of 5.00, any number of invoices for a millionth of a piece clear at 5.00 each.
- Rounding adds up over many lines, outside every tolerance. 1,000 pieces at 0.005 with 20% tax cost 6.00, but as 1,000 lines of 0.01 they clear at 20.00.
- `pay now` can differ by cents with the unit that's billed, since a note rounds missing goods up in the sixth place. Right at 1% of the goods, that can decide whether anything is paid.

**Input**
- One entry that's refused stops the whole run. A discount line with a negative amount does that, and so do an earlier invoice's refunds that are each rounded correctly, but together are more than a cent short.
- With the exact pound and gallon and units from g to t, a million kg, lb, l or gal fit for a density from 0.5 to 9 with nine places (seven in lb to the liter). A finer density, more units or rounded factors such as 2.20462262 lb to the kg can get the input refused as too large, and the conversion that's named may not be the one to change.
- Time grows with the square of one item's own conversions, and 16,000 take about a minute.

## The library

The library is the modules in src/ apart from main, and does no input or output. `Books.decide` in src/books.stet matches a batch, and a `Ledger` takes one document at a time. Its answer is the `Decision` in src/decision.stet. A hold is for the ledger as it stands, so submit the invoice again if another clears for the same goods or freight, as `Books.decide` does. `Release.note` gives a release's whole credit note, with its freight and tax. Books with `short_pay` fill in each hold's `pay_now` and `also_withhold`, by `Ledger.short_pay`, which records the payment and returns the invoice with what was withheld. It trusts the decision that it's given, so submit the invoice again if its credit notes have changed, or a credit may come off twice. This program can go in src/:

```stet
import ./documents { Invoice, InvoiceLine, Order, OrderLine, Receipt, ReceiptLine }
import ./ledger { Ledger }
import ./report
import ./units { Conversion }
import ./variance { Tolerances }

fn main() {
  var ledger = Ledger([Conversion { unit: "box", equals: 12, of: "piece" }], Tolerances {})
  ordered = OrderLine { item: "bolt", quantity: 10, unit: "box", price: 6 }
  ledger.add_order(Order { id: "PO1", supplier: "Acme", lines: [ordered] })
  arrived = ReceiptLine { item: "bolt", quantity: 4, unit: "box" }
  ledger.add_receipt(Receipt { id: "R1", order: "PO1", lines: [arrived] })

  billed = InvoiceLine { item: "bolt", quantity: 48, unit: "piece", amount: 25.10 }
  var invoice = Invoice { id: "I1", supplier: "Acme", order: "PO1", lines: [billed] }
  held = ledger.submit(invoice)  // It's 1.10 over the order's price.

  invoice.credit_notes.push(held.releases[0].note("C1"))
  Console.print(report.describe(ledger.submit(invoice)))  // It's clear at 24.00.
}
```

## What's proved and what's tested

The proofs are about the library's `Ledger`, which matches one document at a time. **Reading the books, running a whole batch (`Books`) and printing the report are only tested.** That includes the order in which invoices are decided and paid, that a run's holds allow for the invoices that clear after them, and that `short_pay` changes nothing else. The proofs don't rule out a crash either, though numbers of any size are tested. The exact rules are in src/policy.stet and src/billing.stet.

| Rule | What's proved | Where it stops |
|-|-|-|
| Pairing | A line of a receipt or an invoice goes to the order line that fits it, if just one does and their units convert. What's left of an invoice's line after its credit notes is judged at that order line's price. | |
| Clear or hold | An invoice clears exactly when it isn't a duplicate, each line and the sum of the differences are within tolerance, and its freight and tax pass. So one that agrees with its orders and receipts clears, even if it rounds its quantities as above. Its amount and variances are right, and every hold has a reason. | That ids are compared without case, white space or invisible characters is only tested. |
| Small differences | A cleared invoice's lines together charge no more than their matched goods cost, plus the invoice tolerance. | Each line's cost is rounded to the cent, so a supplier may gain another half a cent a line. |
| Goods are paid for once | A cleared invoice bills only goods that were ordered, arrived and weren't billed yet, plus the quantity tolerance or less than a cent's worth on each order line. They then stay billed. Cleared invoices together never name more of a receipt's goods than it had left. Holding or refusing an invoice uses up nothing. | A quantity that no unit can state is shown rounded up in its sixth place. Goods that a credit note takes back can be billed again, as in the next row. |
| Goods that are taken back | An earlier invoice's credit notes free a line's goods only if they refund the order's price for them, or what's left of the line is within the price tolerance. | The refund may be a cent short on each line. A credit that's entered on two invoices, or under two ids, counts twice. |
| Freight | Freight is allowed and spread over the orders as above. No invoice that clears, or is paid in part, takes an order's total above what it allows. One that clears only charges an order whose goods it bills, and some of those arrived. | Earlier invoices may go over an order's freight by themselves. |
| Tax | The tax due and its limit are worked out as above, at the orders' rates. A cleared invoice's tax is over what's due by at most a cent for each line, and one for the freight. | Too little tax, and an earlier invoice's, aren't judged. |
| The credit note | Every hold but a duplicate offers a credit note that needs no receipt. Added under a new id, with nothing else changed, it clears the invoice. | That a release with a receipt clears the invoice is only tested, and so are the lines of its note. |
| What that note takes off | It takes back only missing goods, and brings each line that it names to the order's price for what's left, or less if the line was undercharged. It doesn't touch lines that are within tolerance, unless their differences add up to too much. It takes off just the freight that would still be over, and lowers the tax to what's due only if it would be above its limit. | Missing goods may be rounded up in the sixth place. That an undercharged line keeps its own price in the note is only tested. |
| Paying part of a hold | A hold is paid its amount less that note. It's paid nothing if it's a duplicate, or would be paid for less than 1% of its goods. If other invoices are paid first, it may get less, but never more, and never less than zero. The second note is then for all the rest. The part that's paid would clear as an invoice, and uses up its goods, its freight and its id. | That the part that's paid would clear is checked on every call. When it gets less, that it gets all that the others leave is only tested, and so is recording it from the report. |
| Units | Each conversion holds exactly. The same goods, billed in other units, get the same status, amount and variances, and use up the same receipts. | The suggested note, and so what's paid now, may differ by the rounding of missing goods. That units convert only as the conversions say is only tested. |
| Moving an invoice | One that clears is accepted unchanged as an earlier invoice. If it keeps its place in the order, the invoices after it get the same answers. | |
| Holds | Submitting another invoice never clears a held one. | |
| Refusals | A new invoice is refused only for a number that's too large, or a credit note that's repeated on it or doesn't fit. An earlier one is refused for those, and otherwise only if it's repeated, bills something on a line that can't be paired, has freight but neither paired goods nor an order of its supplier, adds to a total that's too large, or takes goods back unrefunded. A repeated receipt is refused. | That good orders, receipts and conversions are accepted is only tested. So is the size at which a cost is too large, and that everyday quantities fit. |

The explanations are only tested: which reasons a hold or a refusal gives (apart from "duplicate"), the figures in those reasons, and a line's other details, such as how its variance is split.

The tests in src/command/ run the command, and each file there has one subject, such as freight or ids. The scripts in test/ run the examples and large books through the built program. `stet prove` checks the proofs, and `stet test --scripts` runs all the tests.

Generated histories are compared with a model that follows every piece, in src/model.tests. They have several suppliers and orders, an item on two lines of an order, duplicates, credit notes, freight, tax and lines that can't be paired. The model gives each earlier invoice's refusal, each status, the reasons for a hold, the receipts, the freight allowed, the tax due, the credit note and what's paid now. Each release is also applied, to see that it clears, a run's holds are tried again once its clear invoices are paid, and generated books are decided again as their cleared invoices are moved to the earlier ones. Short payments are recorded from the printed report, to see that each leaves just what was paid on the books.

NOTES.md has the rules that must always hold, and the finer ones that neither SPEC.md nor this page gives.
