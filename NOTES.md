# Notes

There are no open questions.

## Rules that must always hold
1. We pay only for goods that were ordered and arrived, give or take the quantity tolerance or less than a cent's worth, and for their freight and tax.
2. A received unit never supports payment on two invoices. An earlier invoice's goods are freed only if they were refunded, to within a cent, or what's left of the line is within the price tolerance.
3. Small differences that pass line by line still cause a hold when their sum exceeds the invoice tolerance.
4. Every release, applied as written, clears its invoice, freight and tax included. The suggested credit note clears a price hold to the cent.
5. The same goods get the same status, amount and variance, whether they're billed as boxes or as pieces. The suggested credit only has to clear the invoice.
6. An invoice that agrees with its order and receipts is cleared.
7. An invoice that clears can be moved, unchanged and in its order, to the earlier invoices. The invoices after it then get the same answers as they would have in the same run.
8. No invoice clears, or is paid in part, with freight that takes any order's total above what that order allows, however it's split among invoices.
9. Turning on `short_pay` changes nothing in the output but `pay now` and the second note that may go with it.
10. What's paid now is never below zero, and never includes anything that the suggested credit note takes off. A part-paid hold, recorded with the notes shown, leaves exactly its `pay now` on the books.

## Other rules
These are the ones that neither SPEC.md nor README.md gives.

### Input
- **Numbers.** Quantities and amounts can't be negative, and a tax rate can't be above 100%. Numbers that are too large for exact arithmetic are refused, such as an invoice whose amounts, freight, tax and order prices add up to about 9 × 10^16, or goods beyond the room that their conversions leave.
- **Currencies and returns** aren't handled. Amounts are in one currency, a line's amount and an order's price and freight are before tax, and a receipt gives the quantity that was accepted and kept.
- **Conversions** that contradict one another are refused. An item's own conversion doesn't override a general one.
- **Ids.** A new invoice is held as a duplicate if its supplier has an approved one with the same id, and nothing releases it. A repeated order, receipt or earlier invoice is refused, and so is a credit note that's repeated on one invoice. The invisible characters that an id is compared without are Unicode's default ignorable ones. Orders, suppliers, items and units have to be spelled exactly.
- **A credit note** is refused if it doesn't fit its invoice, new or earlier, as when it takes off more than is left of a line, the freight or the tax. Its goods may be rounded up in the sixth place to cancel all of a line's. One note may be entered on several invoices, and it's the clerk's job to enter each part of it once.
- **A line that can't be paired** is refused on a receipt. On a new invoice it's a hold, and the suggested credit note cancels it, though mending the records is the better way if they're at fault. On an earlier invoice it's refused, unless it has no goods and no amount left after its credit notes. It then uses up nothing, and the invoice's other lines and its id count as usual.

### Goods and prices
- **Who gets the goods.** New invoices are decided, and receipts are used up, in the order that they're listed. A held invoice reserves nothing, so its hold allows for every invoice that clears in the run, even a later one. It doesn't allow for other holds: if two wait for the same goods, one receipt may release only the first.
- **The order's price** for a line is rounded to the nearest cent, with half a cent going up. That rounding isn't a variance. Only differences against the buyer are added up, so an undercharge offsets nothing, and never causes a hold.
- **An excess that passes,** by the quantity tolerance or because it costs nothing to the cent, counts as billed and comes out of the next delivery. A note that credits the line for another reason takes it back too. The tolerance is a percentage of the goods that the line itself is matched with, so a supplier who always bills 1% over is held in the end, even under a 2% tolerance.
- **An earlier invoice** is accepted even if it overcharged. If it billed more than has arrived, the next receipts go to it first.
- **A short refund** gets an earlier invoice refused if both of these are true of a paired line. A new invoice with such notes is judged on what's left of it.
  - What's left after all its credit notes is over the price tolerance. A line with no goods left has none, and the invoice tolerance plays no part.
  - The credits that take goods off it refund, together, more than a cent less than those goods cost at the order's price, rounded once. A credit with no goods, or a quantity of zero, isn't counted. One that's rounded up to cancel the line counts only the goods that the line had.

### Freight and tax
- **Freight** goes with the goods that an invoice's paired lines still bill after its credit notes, and any quantity above zero is some goods, even if they're free. The rest of an earlier invoice's freight only goes to its own order if that's its supplier's. Otherwise it's recorded on the first order whose goods it bills, which has none left by then, so no answer changes. An earlier invoice isn't refused for freight that its notes have taken off.
- **Tax** is due on a paired line's amount and on the freight, even if they're overcharged, and half a cent goes up. Freight that takes its rate from the first paired line's order does so even if that line has no goods left. An unpaired line has no tax, nor has freight with no order to take a rate from. Tax that's above its limit is over by its difference from the tax due.
- **A decision's** amount includes the freight and the tax, and its variance includes what each is over, if it's held for that. Neither counts in the sum that the invoice tolerance is a percentage of.

### Releases and short payments
- **A release's credit note** is for a line's whole overcharge, and not the least that gets under the tolerance. Missing goods on an undercharged line are credited at the invoice's own price. Whether the lines that pass by themselves are credited too goes by the invoice tolerance on what's owed after the credit, which rounding a quantity up can lower a little. A note that goes with a receipt takes off freight and tax as one without does. A hold for freight or tax alone has one release, a note with no lines.
- **A quantity** is stated in the invoice line's unit if six places can do that exactly, or else in another of the item's units that can. Otherwise it's rounded up.
- **Short payments** are made after every invoice that clears. A hold that loses goods or freight to another is paid what would clear with its suggested note and then a second one. A hold that's paid 0.00 uses up nothing and shows no second note, and its releases don't change. For the 1% rule, the goods that it bills are those on its paired lines after its entered notes. The goods that it would be paid for are all that its one or two notes leave of those, a tolerated excess included. Each line's cost is rounded to the cent.
- **A second note for 0.00,** which only takes back free goods, is shown only if it moves the freight to another order. Rule 8 could be broken if that one weren't entered.
