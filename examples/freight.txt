CLEAR Acme I1: amount 123.00, variance 0.00
  line 1: 10 box of bolt for 60.00; PO1 line 1 says 60.00; R1 (10 box)
  line 2: 2 each of manual for 20.00; PO1 line 2 says 20.00; R1 (2 each)
  freight: 25.00; 40.00 allowed
  tax: 18.00; 18.00 due
HOLD Acme I2: amount 104.00, variance 12.00
  line 1: 10 box of bolt for 60.00; PO1 line 1 says 60.00; R1 (10 box)
  freight: 25.00; 15.00 allowed
  tax: 19.00; 17.00 due
  held: freight is 10.00 over what's allowed
  held: tax is 2.00 over what's due
  released by:
    a credit note for 14.00
      10.00 off freight
      4.00 off tax
