# Notes

## Open questions
- **Should rounding to the cent count toward the invoice tolerance?** It doesn't, so a supplier can gain half a cent a line. 12,000 lines of one piece at 0.005 clear at 120.00 with no variance, where one line would be 60.00. Counting it would stop that, but would hold an honest invoice over a cent of rounding when the invoice tolerance is zero. Rules 3 and 7 pull apart here.
- **Should goods be payable again if an earlier invoice's credit note takes them back without their money?** They are, since an earlier invoice isn't judged again. If one paid 60.00 for 10 boxes, and its note credits 10 boxes and 0.00, a second invoice for the same boxes clears, against the spirit of rule 2. Such an invoice would be held if it were new. The alternative is to refuse it, or to free only the goods that were refunded, which would also affect an overcharge that was approved by hand.
- **May one credit note be entered on two of a supplier's invoices?** It may, since a real note can cover several. So one that's entered twice by mistake releases both, or frees goods twice. The alternative is to refuse a supplier's note id that's on another invoice.
- **Should a fixed price tolerance be limited by the line's own cost?** It isn't, unless a percentage is given too. With price and invoice tolerances of 5.00, any number of invoices for a millionth of a piece clear at 5.00 each.
- **What if an invoice is moved to the earlier ones, and one that cleared before it is left among the new?** The moved one gets the goods first, since the input doesn't say that it came second. So rule 8 is read as moving cleared invoices in their order. Out of order, the one that's left may name other receipts, and if the moved one used its quantity tolerance, later answers can change too. With 110 pieces received and a 2% tolerance, invoices for 10, 101 and 9 are clear, clear and held. If only the second is moved, the first is held and the third clears. No unit supports two payments either way.
- **Does rule 6 cover the suggested credit, when no unit can state the missing goods exactly?** They're rounded up in the invoice line's own unit, and the amount allows for that, so it can differ by about the price of a millionth of a unit. At 100,000.00 a kg, the same goods in lb and in kg have been offered credits 0.06 apart. The status, amount and variance are the same, and either note clears the invoice, so this is left as it is.
- **Do any items need a finer density than this?** Goods are counted exactly in 128 bits, and each long conversion that's linked to an item leaves less room. With the exact pound and gallon, and units from g to t, a million kg, lb, l or gal fit for a density from 0.5 to 9 with all nine places, or with seven in lb to the liter. More places, or more units such as mg or cubic feet, can get all the input refused as too large. A density in kg to the liter leaves the most room. Lifting the limit would take integers of any size throughout.

## Rules that must always hold
1. We pay only for goods that were ordered and arrived, give or take the quantity tolerance.
2. A received unit never supports payment on two invoices.
3. Small differences that pass line by line still cause a hold when their sum exceeds the invoice tolerance.
4. Applying the suggested credit note clears the price hold to the cent.
5. The receipt or credit note that a hold asks for really releases it.
6. The same goods get the same answer, whether they're billed as boxes or as pieces.
7. An invoice that agrees with its order and receipts is cleared.
8. An invoice that clears can be moved, unchanged, to the earlier invoices, and the invoices after it then get the same answers as they would have in the same run.

## Other rules
- A quantity tolerance may pay for a small excess, which counts as billed and comes out of the next delivery. It's a percentage of the goods that the line itself is matched with, so goods that were already paid for earn no more of it. A supplier who always bills 1% over is therefore held in the end, even under a 2% tolerance.
- A credit is for the whole overcharge, and not the least that gets under the tolerance. A credited line comes to exactly the order's price.
- Undercharges offset nothing. Only differences against the buyer are added up, and an undercharge never causes a hold.
- Tax, currencies and returns aren't handled. Amounts are before tax and in one currency, and a receipt gives the quantity that was accepted and kept.
- New invoices are decided in the order that they're listed, and the first to clear gets the goods. Receipts are used up in the order that they're listed. A held invoice reserves nothing, so its hold allows for every invoice that clears in the run, even a later one. It doesn't allow for other holds: if two wait for the same goods, one receipt may release only the first.
- An earlier invoice isn't judged again. If it billed more than has arrived, the next receipts go to it first.
- An invoice is held as a duplicate if the same supplier has an approved one with the same id. Nothing releases it.
- The ids of invoices, receipts and credit notes are compared without case or spaces at their ends. Orders, suppliers, items and units have to be spelled exactly.
- A new invoice's line that can't be paired, such as freight that wasn't ordered, is a hold, and the suggested credit note cancels it. Where the records are at fault, as with a missing conversion, mending them is the better way.
- An earlier invoice's line that can't be paired, for whatever reason, is accepted if it has no goods and no amount left after its credit notes, or never had any. It uses up nothing, and the invoice's other lines and its id count as usual.
- All the input is refused if an earlier invoice has any other line that can't be paired, if a receipt has one at all, if either has a repeated id, if an order's id is repeated, if conversions contradict one another, or if a credit note is repeated on its invoice or doesn't fit it. An item's own conversion doesn't override a general one.
- The order's price for a line is rounded to the nearest cent, with half a cent going up. That rounding isn't a variance, even when many lines add it up.
- A suggested credit note covers the lines that fail by themselves. If the other lines' differences add up to more than the invoice tolerance, it covers those too. That tolerance is taken on what's owed after the credit, which rounding a quantity up can lower a little. Missing goods on an undercharged line are credited at the invoice's own price.
- A quantity is stated in the invoice line's unit if six places can do that exactly, or else in another of the item's units that can. Otherwise it's rounded up. A credit note may round up in the same way to cancel all of a line's goods.
- Quantities and amounts can't be negative. Numbers that are too large for exact arithmetic are refused, such as an invoice whose amounts and order prices add up to about 9 × 10^16, or goods beyond the room that their conversions leave.
