# Reviews

## 2027-01-07, at ecd0fbd

**No bug found.** Some known gaps can cost money, and are listed below for the owner to decide.

### What was tried
- 10,000 random books against a separate model in exact fractions, with mixed units, a density, stacked tolerances, freight, tax, credit notes and repeated ids. Every status agreed. All 47,000 releases cleared, 18,000 of them with a receipt. `short_pay` changed nothing but its figure, in text and JSON. Each payment, recorded as README.md says, left just what was paid on the books.
- 20,000 books with numbers at the limits. None crashed, and `short_pay` never changed the exit code.
- Odd input: other values of `short_pay`, repeated and misspelled fields, nulls, exponents, a byte-order mark, other encodings, a file cut short or doubled, a link, a folder, the program's own output, a full disk, and ids with line breaks or look-alike letters. Also README.md's library example, and paying one hold twice through the library.
- Large books: 100,000 holds on one order line, or as many lines or credit notes on one invoice, took 3 s or less. 100,000 items took 13 s with 300 general units, and 29 s with 2,000, on a busy machine.

### For the owner to decide
Each of these was seen, and follows from a rule or a gap in README.md or NOTES.md. The likeliest to hurt come first. Bolts are ordered at 6.00 a box.

1. **A reduced `pay now` is easy to record wrongly, and the report doesn't say that it's reduced.** In examples/short_pay.json, I2 bills 66.00, its note is for 6.00, and it's paid 30.00, since I1 got 10 of the 15 boxes. This is the open question in NOTES.md.
   - Say that the other 5 boxes are entered as received before the clerk follows README.md's steps. The extra run then says `CLEAR Acme I2: amount 60.00`, and suggests no second note. Paying that makes 90.00 for 60.00 of goods.
   - Say that the clerk does as the ticket says, and enters the 36.00 that was withheld as a credit note, or enters only the suggested 6.00. Both are accepted, and all 10 boxes count as paid for. The supplier's later invoice for the other 5 is held as "more than is left on the order", with `pay now: 0.00`.
2. **One credit that's entered twice frees its goods twice.** Short payment invites this, since the clerk enters the note and the supplier then sends its own. An earlier invoice bills 20 boxes, 15 arrived, and 90.00 was paid. With the note for 30.00 and 5 boxes on it under two ids, a new invoice for 5 boxes clears at 30.00, though nothing more arrived. One note with the same id on two of a supplier's invoices is also counted twice, without a warning.
3. **Money that's withheld on price has no invoice to be paid on if the supplier turns out to be right.** I1 is paid 60.00 of 65.00 and moved, and the order's price is then corrected to 6.50. A new invoice for the 5.00, with no goods, is held with `pay now: 0.00`.
4. **A tolerance with only an `amount` pays for next to nothing.** With price and invoice tolerances of 5.00, each invoice for 0.000001 box at 5.00 clears.
5. **Any goods at all bring all the freight.** Of 20 boxes billed with 40.00 of freight and 20% tax, 0.000001 arrived. It says `pay now: 48.00`.
6. **Rounding adds up over many lines, outside every tolerance.** 1,000 pieces at 0.005 with 20% tax cost 6.00. Billed as 1,000 lines of 0.01 with 10.00 of tax, they clear at 20.00 with a variance of 0.00.
7. **`pay now` can differ by cents with the unit that's billed.** 1 t is ordered and billed at 30,000.00, and 1,000.55 lb arrived. Billed as 1,000 kg it's paid 13,615.26, but as 1 t it's paid 13,615.23, since the note rounds the missing goods up in the sixth place.
