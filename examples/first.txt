CLEAR Acme I1: amount 30.00, variance 0.00
  line 1: 60 piece of bolt for 30.00; PO1 line 1 says 30.00; R1 (60 piece)
HOLD Acme I2: amount 30.00, variance 12.00
  line 1: 5 box of bolt for 30.00; PO1 line 1 says 30.00; R1 (3 box)
  held: line 1 bills 2 box more than is received and unbilled
  released by:
    a receipt for 2 box of bolt on PO1 line 1
  or by:
    a credit note for 12.00
      12.00 and 2 box off line 1
