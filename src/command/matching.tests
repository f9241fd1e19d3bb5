// Matching a new invoice's lines with what was ordered and arrived.
import server/scenarios
import ./helpers { bolt_books, bolts, expect_refusal, expect_report }

test "units convert along a chain, and goods beyond the order need a credit note" with scenarios {
  books = `
    {"conversions":[
      {"item":"bolt","unit":"pallet","equals":40,"of":"box"},
      {"item":"bolt","unit":"box","equals":12,"of":"piece"}],
    "tolerances":{"price":{"percent":2},"invoice":{"amount":5}},
    "orders":[
      {"id":"PO1","supplier":"Acme","lines":[
        {"item":"bolt","quantity":2,"unit":"pallet","price":240}]}],
    "receipts":[
      {"id":"R1","order":"PO1","lines":[{"item":"bolt","quantity":30,"unit":"box"}]},
      {"id":"R2","order":"PO1","lines":[{"item":"bolt","quantity":660,"unit":"piece"}]}],
    "earlier_invoices":[],
    "invoices":[
      {"id":"I1","supplier":"Acme","order":"PO1","lines":[
        {"item":"bolt","quantity":1,"unit":"pallet","amount":242}]},
      {"id":"I2","supplier":"Acme","order":"PO1","lines":[
        {"item":"bolt","quantity":485,"unit":"piece","amount":242.5}]}]}
    `
  report = """
    CLEAR Acme I1: amount 242.00, variance 2.00
      line 1: 1 pallet of bolt for 242.00; PO1 line 1 says 240.00; R1 (0.75 pallet), R2 (0.25 pallet)
    HOLD Acme I2: amount 242.50, variance 2.50
      line 1: 485 piece of bolt for 242.50; PO1 line 1 says 242.50; R2 (480 piece)
      held: line 1 bills 5 piece more than is left on the order
      released by:
        a credit note for 2.50
          2.50 and 5 piece off line 1

    """
  expect_report(books, 1, report)
}

test "conversions that contradict one another are refused" with scenarios {
  books = `
    {"conversions":[
      {"item":"bolt","unit":"pallet","equals":40,"of":"box"},
      {"item":"bolt","unit":"box","equals":12,"of":"piece"},
      {"item":"bolt","unit":"pallet","equals":500,"of":"piece"}],
    "orders":[
      {"id":"PO1","supplier":"Acme","freight":40,"lines":[
        {"item":"bolt","quantity":10,"unit":"box","price":6}]}],
    "receipts":[
      {"id":"R1","order":"PO1","lines":[{"item":"bolt","quantity":10,"unit":"box"}]}],
    "earlier_invoices":[],
    "invoices":[
      {"id":"I1","supplier":"Acme","order":"PO1","lines":[
        {"item":"bolt","quantity":10,"unit":"box","amount":60}]}]}
    `
  expect_refusal(
    books,
    "the conversion from pallet to piece for bolt: it contradicts the other conversions",
  )
}

test "a line that can't be paired is held with its reason, and the note cancels it" with scenarios {
  books = `
    {"orders":[
      {"id":"PO1","supplier":"Acme","lines":[
        {"item":"bolt","quantity":10,"unit":"box","price":6},
        {"item":"bolt","quantity":10,"unit":"box","price":5.5}]},
      {"id":"PO2","supplier":"Bolton","lines":[
        {"item":"bolt","quantity":10,"unit":"box","price":6}]}],
    "receipts":[
      {"id":"R1","order":"PO1","lines":[
        {"item":"bolt","quantity":10,"unit":"box","order_line":2}]}],
    "earlier_invoices":[],
    "invoices":[
      {"id":"I1","supplier":"Acme","lines":[
        {"item":"bolt","quantity":10,"unit":"box","amount":55,"order":"PO1","order_line":2},
        {"item":"bolt","quantity":1,"unit":"box","amount":6,"order":"PO1"},
        {"item":"bolt","quantity":1,"unit":"box","amount":6,"order":"PO1","order_line":3},
        {"item":"bolt","quantity":1,"unit":"box","amount":6,"order":"PO2"},
        {"item":"bolt","quantity":1,"unit":"box","amount":6,"order":"PO9"},
        {"item":"bolt","quantity":1,"unit":"box","amount":6},
        {"item":"bolt","quantity":1,"unit":"sack","amount":6,"order":"PO1","order_line":1}]}]}
    `
  report = """
    HOLD Acme I1: amount 91.00, variance 36.00
      line 1: 10 box of bolt for 55.00; PO1 line 2 says 55.00; R1 (10 box)
      line 2: 1 box of bolt for 6.00
      line 3: 1 box of bolt for 6.00
      line 4: 1 box of bolt for 6.00
      line 5: 1 box of bolt for 6.00
      line 6: 1 box of bolt for 6.00
      line 7: 1 sack of bolt for 6.00
      held: line 2 can't be paired: the order has several lines for the item, so it needs an order_line
      held: line 3 can't be paired: the item isn't on that line of the order
      held: line 4 can't be paired: the order is with another supplier
      held: line 5 can't be paired: there's no such order
      held: line 6 can't be paired: it names no order
      held: line 7 can't be paired: its unit doesn't convert to the order's
      released by:
        a credit note for 36.00
          6.00 and 1 box off line 2
          6.00 and 1 box off line 3
          6.00 and 1 box off line 4
          6.00 and 1 box off line 5
          6.00 and 1 box off line 6
          6.00 and 1 sack off line 7

    """
  expect_report(books, 1, report)
}

test "a tolerated excess clears, and has to arrive before any more is paid for" with scenarios {
  books = `
    {"tolerances":{"quantity_percent":2,"invoice":{"amount":10}},
    "orders":[
      {"id":"PO1","supplier":"Acme","lines":[
        {"item":"resin","quantity":300,"unit":"kg","price":2}]},
      {"id":"PO2","supplier":"Acme","lines":[
        {"item":"resin","quantity":300,"unit":"kg","price":2}]}],
    "receipts":[
      {"id":"R1","order":"PO1","lines":[{"item":"resin","quantity":100,"unit":"kg"}]},
      {"id":"R2","order":"PO2","lines":[{"item":"resin","quantity":100,"unit":"kg"}]}],
    "earlier_invoices":[],
    "invoices":[
      {"id":"I1","supplier":"Acme","order":"PO1","lines":[
        {"item":"resin","quantity":102,"unit":"kg","amount":204}]},
      {"id":"I2","supplier":"Acme","order":"PO2","lines":[
        {"item":"resin","quantity":102.01,"unit":"kg","amount":204.02}]},
      {"id":"I3","supplier":"Acme","order":"PO1","lines":[
        {"item":"resin","quantity":1,"unit":"kg","amount":2}]}]}
    `
  report = """
    CLEAR Acme I1: amount 204.00, variance 4.00
      line 1: 102 kg of resin for 204.00; PO1 line 1 says 204.00; R1 (100 kg)
    HOLD Acme I2: amount 204.02, variance 4.02
      line 1: 102.01 kg of resin for 204.02; PO2 line 1 says 204.02; R2 (100 kg)
      held: line 1 bills 2.01 kg more than is received and unbilled
      released by:
        a receipt for 2.01 kg of resin on PO2 line 1
      or by:
        a credit note for 4.02
          4.02 and 2.01 kg off line 1
    HOLD Acme I3: amount 2.00, variance 2.00
      line 1: 1 kg of resin for 2.00; PO1 line 1 says 2.00; no receipt
      held: line 1 bills 1 kg more than is received and unbilled
      released by:
        a receipt for 3 kg of resin on PO1 line 1
      or by:
        a credit note for 2.00
          2.00 and 1 kg off line 1

    """
  expect_report(books, 1, report)
}

test "an excess that costs nothing to the cent clears, unless the goods are free" with scenarios {
  books = `
    {"conversions":[{"unit":"lb","equals":0.45359237,"of":"kg"}],
    "orders":[
      {"id":"PO1","supplier":"Acme","lines":[{"item":"steel","quantity":100,"unit":"kg","price":2}]},
      {"id":"PO2","supplier":"Acme","lines":[{"item":"steel","quantity":100,"unit":"kg","price":2}]},
      {"id":"PO3","supplier":"Acme","lines":[{"item":"bolt","quantity":10,"unit":"box","price":0}]}],
    "receipts":[
      {"id":"R1","order":"PO1","lines":[{"item":"steel","quantity":100,"unit":"kg"}]},
      {"id":"R2","order":"PO2","lines":[{"item":"steel","quantity":100,"unit":"kg"}]},
      {"id":"R3","order":"PO3","lines":[{"item":"bolt","quantity":10,"unit":"box"}]}],
    "earlier_invoices":[],
    "invoices":[
      {"id":"I1","supplier":"Acme","order":"PO1","lines":[
        {"item":"steel","quantity":220.4623,"unit":"lb","amount":200}]},
      {"id":"I2","supplier":"Acme","order":"PO2","lines":[
        {"item":"steel","quantity":220.47,"unit":"lb","amount":200.01}]},
      {"id":"I3","supplier":"Acme","order":"PO3","lines":[
        {"item":"bolt","quantity":11,"unit":"box","amount":0}]}]}
    `
  report = """
    CLEAR Acme I1: amount 200.00, variance 0.00
      line 1: 220.4623 lb of steel for 200.00; PO1 line 1 says 200.00; R1 (100 kg)
    HOLD Acme I2: amount 200.01, variance 0.01
      line 1: 220.47 lb of steel for 200.01; PO2 line 1 says 200.01; R2 (100 kg)
      held: line 1 bills 0.007738 lb more than is left on the order
      released by:
        a credit note for 0.01
          0.01 and 0.007738 lb off line 1
    HOLD Acme I3: amount 0.00, variance 0.00
      line 1: 11 box of bolt for 0.00; PO3 line 1 says 0.00; R3 (10 box)
      held: line 1 bills 1 box more than is left on the order
      released by:
        a credit note for 0.00
          0.00 and 1 box off line 1

    """
  expect_report(books, 1, report)
}

test "an undercharge offsets nothing, and its missing goods are credited at its own price"
    with scenarios {
  books = `
    {"orders":[
      {"id":"PO1","supplier":"Acme","lines":[
        {"item":"bolt","quantity":20,"unit":"box","price":6},
        {"item":"paint","quantity":40,"unit":"l","price":8}]}],
    "receipts":[
      {"id":"R1","order":"PO1","lines":[
        {"item":"bolt","quantity":8,"unit":"box"},
        {"item":"paint","quantity":40,"unit":"l"}]}],
    "earlier_invoices":[],
    "invoices":[
      {"id":"I1","supplier":"Acme","order":"PO1","lines":[
        {"item":"bolt","quantity":10,"unit":"box","amount":50},
        {"item":"paint","quantity":40,"unit":"l","amount":322}]}]}
    `
  report = """
    HOLD Acme I1: amount 372.00, variance 14.00
      line 1: 10 box of bolt for 50.00; PO1 line 1 says 60.00; R1 (8 box)
      line 2: 40 l of paint for 322.00; PO1 line 2 says 320.00; R1 (40 l)
      held: line 1 bills 2 box more than is received and unbilled
      held: line 2 is 2.00 over the order's price (0.00 allowed)
      released by:
        a receipt for 2 box of bolt on PO1 line 1
        and a credit note for 2.00
          2.00 off line 2
      or by:
        a credit note for 12.00
          10.00 and 2 box off line 1
          2.00 off line 2

    """
  expect_report(books, 1, report)
}

test "a hold's release allows for the goods that a later invoice in the same run is paid for"
    with scenarios {
  dear = bolts("I1", 10, "box", 65)
  fair = bolts("I2", 10, "box", 60)
  held = """
    HOLD Acme I1: amount 65.00, variance 65.00
      line 1: 10 box of bolt for 65.00; PO1 line 1 says 60.00; no receipt
      held: line 1 is 5.00 over the order's price (0.00 allowed)
      held: line 1 bills 10 box more than is received and unbilled
      released by:
        a receipt for 10 box of bolt on PO1 line 1
        and a credit note for 5.00
          5.00 off line 1
      or by:
        a credit note for 65.00
          65.00 and 10 box off line 1

    """
  cleared = """
    CLEAR Acme I2: amount 60.00, variance 0.00
      line 1: 10 box of bolt for 60.00; PO1 line 1 says 60.00; R1 (10 box)

    """
  expect_report(bolt_books(received: [10], invoices: [dear, fair]), 1, held + cleared)
  expect_report(bolt_books(received: [10], earlier: [fair], invoices: [dear]), 1, held)
}
