HOLD Acme I1: amount 65.00, variance 5.00
  line 1: 10 box of bolt for 65.00; PO1 line 1 says 60.00; R1 (10 box)
  held: line 1 is 5.00 over the order's price (0.00 allowed)
  released by:
    a credit note for 5.00
      5.00 off line 1
  pay now: 60.00
HOLD Acme I2: amount 66.00, variance 6.00
  line 1: 10 box of bolt for 66.00; PO1 line 1 says 60.00; R1 (10 box)
  held: line 1 is 6.00 over the order's price (0.00 allowed)
  released by:
    a credit note for 6.00
      6.00 off line 1
  pay now: 30.00
    other holds are paid first, so also withhold 30.00
      30.00 and 5 box off line 1
