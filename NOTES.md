# Notes

## Open questions
SPEC.md is a short brief, so these were decided here. Each takes the side that pays less.

- **May a quantity tolerance pay for goods that didn't arrive?** Yes, since that's what it's for, but it's zero unless it's set. It's a percentage of the goods that the line itself is matched with, so goods that were already paid for earn no more of it. The excess counts as billed, and comes out of the next delivery. A supplier who always bills 1% over is therefore held in the end, even under a 2% tolerance.
- **Does "to the cent" mean the whole overcharge, or the least credit that gets under the tolerance?** The whole overcharge. A credited line comes to exactly the order's price.
- **Does an undercharge on one line make up for an overcharge on another?** No. Only differences against the buyer are added up, and an undercharge never causes a hold.
- **What about tax, currencies and returns?** The brief has none. Amounts are before tax and in one currency, and a receipt gives the quantity that was accepted and kept.

## Rules that must always hold
1. We pay only for goods that were ordered and arrived, give or take the quantity tolerance.
2. A received unit never supports payment on two invoices.
3. Small differences that pass line by line still cause a hold when their sum exceeds the invoice tolerance.
4. Applying the suggested credit note clears the price hold to the cent.
5. The receipt or credit note that a hold asks for really releases it.
6. The same goods get the same answer, whether they're billed as boxes or as pieces.
7. An invoice that agrees with its order and receipts is cleared.
