# Notes

## Open questions
- Should a second note for 0.00 be shown? Only one that lowers the payment was asked for, but one that takes back free goods can move the freight to another order, and rule 9 could be broken if it weren't entered. So it's shown in just that case.

## Rules that must always hold
1. We pay only for goods that were ordered and arrived, give or take the quantity tolerance or less than a cent's worth, and for their freight and tax.
2. A received unit never supports payment on two invoices. An earlier invoice's goods are freed only if they were refunded, to within a cent, or what's left of the line is within the price tolerance.
3. Small differences that pass line by line still cause a hold when their sum exceeds the invoice tolerance.
4. Applying the suggested credit note clears the price hold to the cent.
5. Every release, applied as written, clears its invoice, freight and tax included.
6. The same goods get the same status, amount and variance, whether they're billed as boxes or as pieces. The suggested credit only has to clear the invoice.
7. An invoice that agrees with its order and receipts is cleared.
8. An invoice that clears can be moved, unchanged, to the earlier invoices, and the invoices after it then get the same answers as they would have in the same run. Cleared invoices are moved in their order.
9. No invoice clears, or is paid in part, with freight that takes any order's total above what that order allows, however it's split among invoices.
10. Turning on `short_pay` changes nothing in the output but the new figure, and the second note that goes with a lowered one.
11. What's paid now is never below zero, and never includes anything that the suggested credit note takes off.
12. A part-paid hold, recorded with the notes shown, leaves exactly its `pay now` on the books.

## Other rules
- A tax rate above 100% is refused.
- A quantity tolerance may pay for a small excess, which counts as billed and comes out of the next delivery. It's a percentage of the goods that the line itself is matched with, so goods that were already paid for earn no more of it. A supplier who always bills 1% over is therefore held in the end, even under a 2% tolerance.
- A line also passes on quantity if it's matched with some goods, its order price is above zero, and its matched goods and its billed goods cost the same, each rounded to the cent. The excess is treated as a tolerated one: it counts as billed, and a note that credits the line for another reason takes it back too.
- A credit is for the whole overcharge, and not the least that gets under the tolerance. A credited line comes to exactly the order's price.
- Undercharges offset nothing. Only differences against the buyer are added up, and an undercharge never causes a hold.
- Currencies and returns aren't handled. Amounts are in one currency, a line's amount and an order's price and freight are before tax, and a receipt gives the quantity that was accepted and kept.
- Freight is charged to the orders whose goods the invoice still bills on paired lines, each up to what earlier and cleared invoices have left of it. The invoice's own `order` goes first if it's one of them, and the others follow the order of those lines. The freight allowed is the sum of what they have left. Any quantity above zero is some goods, even if they're free.
- An earlier invoice's freight is spread likewise, and any rest goes to its own order, if that's its supplier's. It's refused only if it has freight left after its credit notes, and neither such goods nor an `order` of its supplier. Its tax isn't judged.
- A paired line is taxed on its amount at its order line's rate, and freight at the rate of the invoice's own order, even if they're overcharged. With no `order` of its supplier, freight has the rate of the first paired line's order, even if that line has no goods left. An unpaired line has no tax, nor has freight with neither. The tax due is the exact sum, rounded once, with half a cent going up.
- Tax passes up to the sum with each line's tax, and the freight's, rounded up to the cent. Above that, it's over by its difference from the tax due. Too little tax is never a hold.
- Freight and tax get no tolerance, and count in neither the small differences nor their allowance. A decision's amount includes both, and its variance includes what each is over, if it's held for that.
- Each release's credit note takes off the freight that would still be over once its lines are credited. If the tax would then be above its limit, the note brings it down to the tax due. A hold for freight or tax alone has one release, a note with no lines.
- A credit note that takes more freight or tax than is left is refused, on a new invoice or an earlier one. A note for freight or tax alone still has `lines`, which is empty.
- New invoices are decided in the order that they're listed, and the first to clear gets the goods. Receipts are used up in the order that they're listed. A held invoice reserves nothing, so its hold allows for every invoice that clears in the run, even a later one. It doesn't allow for other holds: if two wait for the same goods, one receipt may release only the first.
- With `short_pay`, what's paid now on a hold is its amount less the suggested credit note that needs no receipt, freight and tax included, and 0.00 for a duplicate. Holds are paid in the order that they're listed, after every invoice that clears. If one is paid anything, it uses up its id and the goods and freight that it's paid for. A later hold that needed those is paid what would clear with its suggested note and then a second one, or 0.00 if it has the same id. The second note is shown if it lowers the payment, and something is still paid. One for 0.00, which only takes back free goods, is shown only if it moves the freight to another order, since rule 9 could be broken without it.
- A hold is paid 0.00, and uses up nothing, if the goods that it would be paid for cost less than 1% of the goods that it bills. Both are taken over its paired lines, after its entered notes, at the order's price, with each line rounded to the cent. The goods that it would be paid for are all that its one or two notes leave, a tolerated excess included. Its releases don't change.
- An earlier invoice is accepted even if it overcharged. If it billed more than has arrived, the next receipts go to it first.
- An earlier invoice's paired line is refused, and all the input with it, if both of these are true. A new invoice with such notes is judged on what's left of it.
  - What's left after all its credit notes is over the price tolerance. A line with no goods left has none, and the invoice tolerance plays no part.
  - The credits that take goods off it refund, together, more than a cent less than those goods cost at the order's price, rounded once. A credit with no goods, or a quantity of zero, isn't counted. One that's rounded up to cancel the line counts only the goods that the line had.
- One credit note may be entered on several invoices. It's the clerk's job to enter each part of it once.
- A fixed tolerance isn't limited by the line's cost.
- An invoice is held as a duplicate if the same supplier has an approved one with the same id. Nothing releases it.
- The ids of invoices, receipts and credit notes are compared without case, white space or invisible characters (Unicode's default ignorable ones), wherever they are. Hyphens and other marks count. Orders, suppliers, items and units have to be spelled exactly.
- A new invoice's line that can't be paired, such as freight that's entered as a line, is a hold, and the suggested credit note cancels it. Where the records are at fault, as with a missing conversion, mending them is the better way.
- An earlier invoice's line that can't be paired, for whatever reason, is accepted if it has no goods and no amount left after its credit notes, or never had any. It uses up nothing, and the invoice's other lines and its id count as usual.
- All the input is refused if an earlier invoice has any other line that can't be paired, if a receipt has one at all, if either has a repeated id, if an order's id is repeated, if conversions contradict one another, or if a credit note is repeated on its invoice or doesn't fit it. An item's own conversion doesn't override a general one.
- The order's price for a line is rounded to the nearest cent, with half a cent going up. That rounding isn't a variance, even when many lines add it up.
- A suggested credit note covers the lines that fail by themselves. If the other lines' differences add up to more than the invoice tolerance, it covers those too. That tolerance is taken on what's owed after the credit, which rounding a quantity up can lower a little. Missing goods on an undercharged line are credited at the invoice's own price.
- A quantity is stated in the invoice line's unit if six places can do that exactly, or else in another of the item's units that can. Otherwise it's rounded up. A credit note may round up in the same way to cancel all of a line's goods.
- Quantities and amounts can't be negative. Numbers that are too large for exact arithmetic are refused, such as an invoice whose amounts, freight, tax and order prices add up to about 9 × 10^16, or goods beyond the room that their conversions leave.
