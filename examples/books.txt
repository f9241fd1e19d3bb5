CLEAR Acme I2: amount 30.00, variance 0.00
  line 1: 60 piece of bolt for 30.00; PO1 line 1 says 30.00; R1 (36 piece), R2 (24 piece)
HOLD Acme I3: amount 30.00, variance 2.50
  line 1: 5 box of bolt for 30.00; PO1 line 1 says 30.00; R2 (55 piece)
  held: line 1 bills 5 piece more than is received and unbilled
  released by:
    a receipt for 5 piece of bolt on PO1 line 1
  or by:
    a credit note for 2.50
      2.50 and 5 piece off line 1
HOLD Acme I4: amount 577.10, variance 7.10
  line 1: 100 kg of resin for 253.00; PO1 line 2 says 250.00; R2 (100 kg)
  line 2: 40 l of paint for 324.10; PO1 line 3 says 320.00; R2 (40 l)
  held: small differences add up to 7.10 (5.00 allowed)
  released by:
    a credit note for 7.10
      3.00 off line 1
      4.10 off line 2
