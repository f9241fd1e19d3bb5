import ./samples { invoice, line, ordered, receipt, stacked }

test "each reason is worded with its own numbers, and so is a release that takes two documents" {
  var ledger = ordered(stacked)
  ledger.add_receipt(receipt("R1", "bolt", 10, "box"))
  ledger.add_receipt(receipt("R2", "resin", 200, "kg"))
  lines = [
    line("bolt", 250, "piece", 130),
    line("freight", 1, "each", 20),
    line("resin", 200, "kg", 203.50),
  ]

  expect describe(ledger.submit(invoice("I1", lines))) == """
    HOLD Acme I1: amount 353.50, variance 93.50
      line 1: 250 piece of bolt for 130.00; PO1 line 1 says 125.00; R1 (120 piece)
      line 2: 1 each of freight for 20.00
      line 3: 200 kg of resin for 203.50; PO1 line 2 says 200.00; R2 (200 kg)
      held: line 1 is 5.00 over the order's price (2.50 allowed)
      held: line 1 bills 120 piece more than is received and unbilled
      held: line 1 bills 10 piece more than is left on the order
      held: line 2 can't be paired: the item isn't on the order
      held: small differences add up to 3.50 (3.00 allowed)
      released by:
        a receipt for 120 piece of bolt on PO1 line 1
        and a credit note for 33.50
          10.00 and 10 piece off line 1
          20.00 and 1 each off line 2
          3.50 off line 3
      or by:
        a credit note for 93.50
          70.00 and 130 piece off line 1
          20.00 and 1 each off line 2
          3.50 off line 3

    """
}

test "freight and tax each have a row, a hold and a line of the credit note" {
  var ledger = ordered()
  ledger.add_receipt(receipt("R1", "bolt", 10, "box"))
  var bill = invoice("I1", [line("bolt", 10, "box", 66)])
  bill.freight = 25
  bill.tax = 2
  expect describe(ledger.submit(bill)) == """
    HOLD Acme I1: amount 93.00, variance 33.00
      line 1: 10 box of bolt for 66.00; PO1 line 1 says 60.00; R1 (10 box)
      freight: 25.00; 0.00 allowed
      tax: 2.00; 0.00 due
      held: line 1 is 6.00 over the order's price (0.00 allowed)
      held: freight is 25.00 over what's allowed
      held: tax is 2.00 over what's due
      released by:
        a credit note for 33.00
          6.00 off line 1
          25.00 off freight
          2.00 off tax

    """
}
