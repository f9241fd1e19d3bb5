# Reviews

## 2027-01-07, at ecd0fbd

**No bug found.** Some known gaps can cost money, and are listed below for the owner to decide.

### What was tried
- 10,000 random books against a separate model in exact fractions, with mixed units, a density, stacked tolerances, freight, tax, credit notes and repeated ids. Every status agreed. All 47,000 releases cleared, 18,000 of them with a receipt. `short_pay` changed nothing but its figure, in text and JSON. Each payment, recorded as README.md says, left just what was paid on the books.
- 20,000 books with numbers at the limits. None crashed, and `short_pay` never changed the exit code.
- Odd input: other values of `short_pay`, repeated and misspelled fields, nulls, exponents, a byte-order mark, other encodings, a file cut short or doubled, a link, a folder, the program's own output, a full disk, and ids with line breaks or look-alike letters. Also README.md's library example, and paying one hold twice through the library.
- Large books: 100,000 holds on one order line, or as many lines or credit notes on one invoice, took 3 s or less. 100,000 items took 13 s with 300 general units, and 29 s with 2,000, on a busy machine.

### For the owner to decide
Each of these was seen, and follows from a rule or a gap in README.md or NOTES.md. The likeliest to hurt come first. Bolts are ordered at 6.00 a box.

1. **A reduced `pay now` is easy to record wrongly, and the report doesn't say that it's reduced.** In examples/short_pay.json, I2 bills 66.00, its note is for 6.00, and it's paid 30.00, since I1 got 10 of the 15 boxes. This is the open question in NOTES.md.
   - Say that the other 5 boxes are entered as received before the clerk follows README.md's steps. The extra run then says `CLEAR Acme I2: amount 60.00`, and suggests no second note. Paying that makes 90.00 for 60.00 of goods.
   - Say that the clerk does as the ticket says, and enters the 36.00 that was withheld as a credit note, or enters only the suggested 6.00. Both are accepted, and all 10 boxes count as paid for. The supplier's later invoice for the other 5 is held as "more than is left on the order", with `pay now: 0.00`.
2. **One credit that's entered twice frees its goods twice.** Short payment invites this, since the clerk enters the note and the supplier then sends its own. An earlier invoice bills 20 boxes, 15 arrived, and 90.00 was paid. With the note for 30.00 and 5 boxes on it under two ids, a new invoice for 5 boxes clears at 30.00, though nothing more arrived. One note with the same id on two of a supplier's invoices is also counted twice, without a warning.
3. **Money that's withheld on price has no invoice to be paid on if the supplier turns out to be right.** I1 is paid 60.00 of 65.00 and moved, and the order's price is then corrected to 6.50. A new invoice for the 5.00, with no goods, is held with `pay now: 0.00`.
4. **A tolerance with only an `amount` pays for next to nothing.** With price and invoice tolerances of 5.00, each invoice for 0.000001 box at 5.00 clears.
5. **Any goods at all bring all the freight.** Of 20 boxes billed with 40.00 of freight and 20% tax, 0.000001 arrived. It says `pay now: 48.00`.
6. **Rounding adds up over many lines, outside every tolerance.** 1,000 pieces at 0.005 with 20% tax cost 6.00. Billed as 1,000 lines of 0.01 with 10.00 of tax, they clear at 20.00 with a variance of 0.00.
7. **`pay now` can differ by cents with the unit that's billed.** 1 t is ordered and billed at 30,000.00, and 1,000.55 lb arrived. Billed as 1,000 kg it's paid 13,615.26, but as 1 t it's paid 13,615.23, since the note rounds the missing goods up in the sixth place.

## 2027-01-07, second review, at 0c1134b

**No bug found.** This one looked where the first didn't, and adds six gaps for the owner to decide. Number 8 is the nearest to a bug.

### What was tried
- 4,000 books, each kept over five runs by a simulated clerk who works from the printed report, pays what it says and records that as README.md says. That made 50,000 decisions and 28,000 short payments, 5,300 of them reduced. Goods and freight were never overpaid, every release with a receipt cleared, and the report agreed with `--json`. Once everything had arrived, the rest of each order cleared, and 0.000003 more was held.
- Each one's last run with its conversions and orders in another order, which changed no status or figure. Without `short_pay`, its output was byte for byte that of the program before the ticket (c835319).
- Everyday tables of units, exact and rounded. README.md's promise of room for a density held.
- Amounts as text and in odd forms, the wrong type for parts of the books, odd arguments, and direction marks in ids.
- `Ledger.short_pay` out of order, and with an old decision. It trusts the decision that it's given, so if the supplier's 5.00 note was added since, it takes that off again and pays 55.00 where 60.00 is due.
- Large books: 300,000 orders with their receipts and invoices (207 MB) took 2.4 s. Time grows with the square of one item's own conversions, as when each coil of steel is a unit with its own weight. With as many receipts and invoices, 4,000 coils took 3 s and 16,000 took 54 s.

### For the owner to decide
Each of these was seen, and follows from a rule or a gap in README.md or NOTES.md. The likeliest to hurt come first. Bolts are ordered at 6.00 a box.

8. **Ordinary rounding gets freight paid on an invoice whose goods haven't come.** So number 5 needs no odd input, and the difference in number 7 can be all the freight. 2,000 kg are ordered at 2.00, with 80.00 of freight and 20% tax. I2 bills 1,000 kg for 2,000.00, with 40.00 of freight and 408.00 of tax, and none of it has arrived.
   - 1,000 lb arrived, and I1 clears for them as 453.59 kg. The 0.00237 kg that's left over makes I2 say `pay now: 48.00`, all of it freight and its tax. Once that's recorded, I2 is a duplicate when its goods do arrive. If I1 bills 453.59237 kg, I2 gets 0.00.
   - The program's own rounding does it too. 1,001 lb arrived, and I1, which is like I2, is held and paid 1,137.71 for them. I2 gets 0.00 if I1 is billed as 1,000 kg, but 48.00 if it's billed as 1 t.
9. **Tax on goods that haven't come can be paid now, and paid again later.** A note only takes off tax that would be above the limit. The orders here have 20% tax.
   - An invoice has 200 lines of 10.01 that arrived, a box that didn't, and just the tax that's due, 401.60. The note is 6.00 with no tax, so `pay now: 2403.60` includes that box's 1.20.
   - 20 boxes are billed with 6.00 of tax, which is 5%, and 5 arrived. `pay now: 36.00` includes all of that tax, where 1.50 is for those 5.
   - An earlier invoice bills 20 boxes with 24.00 of tax, and its note takes back 15 for 90.00 but no tax. That's accepted, and a new invoice for the 15 clears with 18.00 of tax again.
10. **Freight that the orders allow is disputed, and the report doesn't say why.** Two orders each allow 40.00, and one invoice for all their goods bills 80.00. It's held, and 40.00 is withheld. An invoice that names its order only on its lines gets "0.00 allowed".
11. **One ordinary entry can stop the whole run.** Each of these exits with 2, and no invoice is decided.
    - A new invoice has a discount line of -5.00.
    - With no tolerances, pieces cost 0.334, and an earlier invoice for 10 at 3.34 has four notes that each take one back for 0.33. Each is rounded correctly, but they "refund only 1.32" of 1.34.
    - The conversions are 1 kg = 2.20462262 lb = 35.2739619 oz, 1 l = 0.264172052 gal = 33.8140227 floz, and 1 l = 0.92 kg for oil. The last is refused as "too large", even if no oil is ordered, though it's the other four that need changing. The exact pound and gallon, with 16 oz and 128 floz to them, work.
12. **An overcharged earlier invoice can free goods that it's still paid for.** It bills 10 boxes for 120.00, and its note takes off 60.00 and all 10, as when a price credit is entered with its quantity. That's accepted, and a new invoice for the 10 clears at 60.00, so 120.00 is paid for them.
13. **A document that's typed twice counts twice if its id differs by an inner space, or invisibly.** With a receipt for 10 boxes entered as `R1`, and again as `R1` and a zero-width space, an invoice for 20 clears. `INV1` clears after `INV 1` was paid, if other goods have arrived for it to use.
