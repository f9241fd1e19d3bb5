// What's paid now on a hold that doesn't compete with another. competing_holds.tests has the rest.
import server/scenarios
import ../documents { CreditLine }
import ../samples { credited, invoice, line }
import ./helpers {
  bolt_books, bolts, expect_json, expect_refusal, expect_report, paid_now, short_paid_books,
}

// I1 bills 5 pieces more than arrived, and B1 is right. The books begin with `setting`.
fn bolts_short(setting: Str) -> Text {
  "\{" + setting + `
    "conversions":[{"item":"bolt","unit":"box","equals":12,"of":"piece"}],
    "orders":[
      {"id":"PO1","supplier":"Acme","lines":[
        {"item":"bolt","quantity":10,"unit":"box","price":6}]},
      {"id":"PO2","supplier":"Bolton","lines":[
        {"item":"paint","quantity":40,"unit":"l","price":8}]}],
    "receipts":[
      {"id":"R1","order":"PO1","lines":[{"item":"bolt","quantity":55,"unit":"piece"}]},
      {"id":"R2","order":"PO2","lines":[{"item":"paint","quantity":40,"unit":"l"}]}],
    "earlier_invoices":[],
    "invoices":[
      {"id":"I1","supplier":"Acme","order":"PO1","lines":[
        {"item":"bolt","quantity":5,"unit":"box","amount":30}]},
      {"id":"B1","supplier":"Bolton","order":"PO2","lines":[
        {"item":"paint","quantity":40,"unit":"l","amount":320}]}]}
    `
}

test "a hold ends with what to pay now, but only with short_pay" with scenarios {
  held = """
    HOLD Acme I1: amount 30.00, variance 2.50
      line 1: 5 box of bolt for 30.00; PO1 line 1 says 30.00; R1 (55 piece)
      held: line 1 bills 5 piece more than is received and unbilled
      released by:
        a receipt for 5 piece of bolt on PO1 line 1
      or by:
        a credit note for 2.50
          2.50 and 5 piece off line 1

    """
  cleared = """
    CLEAR Bolton B1: amount 320.00, variance 0.00
      line 1: 40 l of paint for 320.00; PO2 line 1 says 320.00; R2 (40 l)

    """
  expect_report(bolts_short(`"short_pay":true,`), 1, held + "  pay now: 27.50\n" + cleared)
  expect_report(bolts_short(`"short_pay":false,`), 1, held + cleared)
  expect_report(bolts_short(""), 1, held + cleared)
}

test "a short_pay that isn't true or false is refused by name" with scenarios {
  value = each(`"yes"`, `"true"`, "1", "0", "null", "[]", "\{}")
  reason = if value == "null" { "is null" } else { "must be true or false" }
  expect_refusal(bolts_short(`"short_pay":` + value + ","), `"short_pay": ` + reason)
}

test "--json ends a held decision with pay_now, and leaves it out of a clear one" with scenarios {
  (setting, ending) = each((`"short_pay":true,`, `,"pay_now":84.00}`), ("", "}"))
  books = "\{" + setting + `
    "conversions":[{"item":"bolt","unit":"box","equals":12,"of":"piece"}],
    "orders":[
      {"id":"PO1","supplier":"Acme","freight":10,"tax_percent":20,"lines":[
        {"item":"bolt","quantity":10,"unit":"box","price":6}]},
      {"id":"PO2","supplier":"Bolton","lines":[
        {"item":"paint","quantity":40,"unit":"l","price":8}]}],
    "receipts":[
      {"id":"R1","order":"PO1","lines":[{"item":"bolt","quantity":10,"unit":"box"}]},
      {"id":"R2","order":"PO2","lines":[{"item":"paint","quantity":40,"unit":"l"}]}],
    "earlier_invoices":[],
    "invoices":[
      {"id":"I1","supplier":"Acme","order":"PO1","freight":25,"tax":17,"lines":[
        {"item":"bolt","quantity":10,"unit":"box","amount":60}]},
      {"id":"B1","supplier":"Bolton","order":"PO2","lines":[
        {"item":"paint","quantity":40,"unit":"l","amount":320}]}]}
    `
  held = `
    {"supplier":"Acme","invoice":"I1","status":"hold","amount":102.00,"variance":15.00,
    "holds":[{"reason":"freight","variance":15.00}],
    "releases":[{"receipt":[],"credit_note":[],"freight":15.00,"tax":3.00}],
    "lines":[{"line":1,"item":"bolt","billed":{"quantity":10.000000,"unit":"box"},
      "amount":60.00,"variance":0.00,"pairing":{"order":"PO1","order_line":1,
        "expected":60.00,"price_variance":0.00,"quantity_variance":0.00,
        "receipts":[{"receipt":"R1","matched":{"quantity":10.000000,"unit":"box"}}]}}],
    "freight":{"amount":25.00,"allowed":10.00},"tax":{"amount":17.00,"due":17.00}
    `
  cleared = `
    {"supplier":"Bolton","invoice":"B1","status":"clear","amount":320.00,"variance":0.00,
    "holds":[],"releases":[],
    "lines":[{"line":1,"item":"paint","billed":{"quantity":40.000000,"unit":"l"},
      "amount":320.00,"variance":0.00,"pairing":{"order":"PO2","order_line":1,
        "expected":320.00,"price_variance":0.00,"quantity_variance":0.00,
        "receipts":[{"receipt":"R2","matched":{"quantity":40.000000,"unit":"l"}}]}}]}
    `
  expect_json(books, 1, "[{held}{ending},{cleared}]")
}

test "what's paid now leaves out the note that needs no receipt, with its freight and tax"
    with scenarios {
  bill = bolts("I1", 20, "box", 126, freight: 45, tax: 34.20)
  report = """
    HOLD Acme I1: amount 205.20, variance 71.00
      line 1: 20 box of bolt for 126.00; PO1 line 1 says 120.00; R1 (10 box)
      freight: 45.00; 40.00 allowed
      tax: 34.20; 34.20 due
      held: line 1 is 6.00 over the order's price (0.00 allowed)
      held: line 1 bills 10 box more than is received and unbilled
      held: freight is 5.00 over what's allowed
      released by:
        a receipt for 10 box of bolt on PO1 line 1
        and a credit note for 13.20
          6.00 off line 1
          5.00 off freight
          2.20 off tax
      or by:
        a credit note for 85.20
          66.00 and 10 box off line 1
          5.00 off freight
          14.20 off tax
      pay now: 120.00

    """
  expect_report(short_paid_books(received: 10, invoices: [bill]), 1, report)
}

test "what's paid now leaves out the invoice's own credit notes, and its unpaired lines"
    with scenarios {
  lines = [line("bolt", 10, "box", 70), line("pallet fee", 1, "each", 12)]
  bill = credited(invoice("I1", lines), [CreditLine { line: 1, amount: 4 }])
  report = """
    HOLD Acme I1: amount 78.00, variance 18.00
      line 1: 10 box of bolt for 66.00; PO1 line 1 says 60.00; R1 (10 box)
      line 2: 1 each of pallet fee for 12.00
      held: line 1 is 6.00 over the order's price (0.00 allowed)
      held: line 2 can't be paired: the item isn't on the order
      released by:
        a credit note for 18.00
          6.00 off line 1
          12.00 and 1 each off line 2
      pay now: 60.00

    """
  expect_report(bolt_books(received: [10], invoices: [bill], short_pay: true), 1, report)
}

test "a tolerated difference is paid now unless the suggested note takes it off" with scenarios {
  books = `
    {"short_pay":true,"tolerances":{"price":{"percent":2},"invoice":{"amount":5}},
    "orders":[
      {"id":"PO1","supplier":"Acme","lines":[
        {"item":"resin","quantity":100,"unit":"kg","price":2.5},
        {"item":"paint","quantity":40,"unit":"l","price":8}]},
      {"id":"PO2","supplier":"Bolton","lines":[
        {"item":"resin","quantity":100,"unit":"kg","price":2.5},
        {"item":"paint","quantity":40,"unit":"l","price":8}]}],
    "receipts":[
      {"id":"R1","order":"PO1","lines":[
        {"item":"resin","quantity":100,"unit":"kg"},{"item":"paint","quantity":40,"unit":"l"}]},
      {"id":"R2","order":"PO2","lines":[
        {"item":"resin","quantity":100,"unit":"kg"},{"item":"paint","quantity":40,"unit":"l"}]}],
    "earlier_invoices":[],
    "invoices":[
      {"id":"I1","supplier":"Acme","order":"PO1","lines":[
        {"item":"resin","quantity":100,"unit":"kg","amount":253},
        {"item":"paint","quantity":40,"unit":"l","amount":324.10}]},
      {"id":"B1","supplier":"Bolton","order":"PO2","lines":[
        {"item":"resin","quantity":100,"unit":"kg","amount":253},
        {"item":"paint","quantity":40,"unit":"l","amount":360}]}]}
    `
  report = """
    HOLD Acme I1: amount 577.10, variance 7.10
      line 1: 100 kg of resin for 253.00; PO1 line 1 says 250.00; R1 (100 kg)
      line 2: 40 l of paint for 324.10; PO1 line 2 says 320.00; R1 (40 l)
      held: small differences add up to 7.10 (5.00 allowed)
      released by:
        a credit note for 7.10
          3.00 off line 1
          4.10 off line 2
      pay now: 570.00
    HOLD Bolton B1: amount 613.00, variance 43.00
      line 1: 100 kg of resin for 253.00; PO2 line 1 says 250.00; R2 (100 kg)
      line 2: 40 l of paint for 360.00; PO2 line 2 says 320.00; R2 (40 l)
      held: line 2 is 40.00 over the order's price (6.40 allowed)
      released by:
        a credit note for 40.00
          40.00 off line 2
      pay now: 573.00

    """
  expect_report(books, 1, report)
}

test "nothing is paid now on a duplicate, or if the whole invoice is in dispute" with scenarios {
  books = `
    {"short_pay":true,
    "orders":[
      {"id":"PO1","supplier":"Acme","lines":[{"item":"bolt","quantity":10,"unit":"box","price":6}]},
      {"id":"PO2","supplier":"Bolton","freight":15,"tax_percent":10,"lines":[
        {"item":"paint","quantity":40,"unit":"l","price":8}]}],
    "receipts":[{"id":"R1","order":"PO1","lines":[{"item":"bolt","quantity":10,"unit":"box"}]}],
    "earlier_invoices":[
      {"id":"E1","supplier":"Acme","order":"PO1","lines":[
        {"item":"bolt","quantity":5,"unit":"box","amount":30}]}],
    "invoices":[
      {"id":"e1","supplier":"Acme","order":"PO1","lines":[
        {"item":"bolt","quantity":5,"unit":"box","amount":30}]},
      {"id":"B1","supplier":"Bolton","order":"PO2","freight":15,"tax":33.50,"lines":[
        {"item":"paint","quantity":40,"unit":"l","amount":320}]}]}
    `
  report = """
    HOLD Acme e1: amount 30.00, variance 30.00
      held: this supplier's invoice with the same id was already approved
      pay now: 0.00
    HOLD Bolton B1: amount 368.50, variance 320.00
      line 1: 40 l of paint for 320.00; PO2 line 1 says 320.00; no receipt
      freight: 15.00; 15.00 allowed
      tax: 33.50; 33.50 due
      held: line 1 bills 40 l more than is received and unbilled
      released by:
        a receipt for 40 l of paint on PO2 line 1
      or by:
        a credit note for 368.50
          320.00 and 40 l off line 1
          15.00 off freight
          33.50 off tax
      pay now: 0.00

    """
  expect_report(books, 1, report)
}

test "what rounding leaves of a delivery doesn't get the next invoice's freight paid"
    with scenarios {
  books = `
    {"short_pay":true,"conversions":[{"unit":"lb","equals":0.45359237,"of":"kg"}],
    "orders":[{"id":"PO1","supplier":"Acme","freight":80,"tax_percent":20,"lines":[
      {"item":"steel","quantity":2000,"unit":"kg","price":2}]}],
    "receipts":[{"id":"R1","order":"PO1","lines":[{"item":"steel","quantity":1000,"unit":"lb"}]}],
    "earlier_invoices":[],
    "invoices":[
      {"id":"I1","supplier":"Acme","order":"PO1","freight":40,"tax":189.44,"lines":[
        {"item":"steel","quantity":453.59,"unit":"kg","amount":907.18}]},
      {"id":"I2","supplier":"Acme","order":"PO1","freight":40,"tax":408,"lines":[
        {"item":"steel","quantity":1000,"unit":"kg","amount":2000}]}]}
    `
  report = """
    CLEAR Acme I1: amount 1136.62, variance 0.00
      line 1: 453.59 kg of steel for 907.18; PO1 line 1 says 907.18; R1 (453.59 kg)
      freight: 40.00; 80.00 allowed
      tax: 189.44; 189.44 due
    HOLD Acme I2: amount 2448.00, variance 2000.00
      line 1: 1000 kg of steel for 2000.00; PO1 line 1 says 2000.00; R1 (0.00237 kg)
      freight: 40.00; 40.00 allowed
      tax: 408.00; 408.00 due
      held: line 1 bills 999.99763 kg more than is received and unbilled
      released by:
        a receipt for 999.99763 kg of steel on PO1 line 1
      or by:
        a credit note for 2400.00
          2000.00 and 999.99763 kg off line 1
          400.00 off tax
      pay now: 0.00

    """
  expect_report(books, 1, report)
}

test "a hold is paid for 1% of its goods, and for less it leaves them to the next" with scenarios {
  books = `
    {"short_pay":true,
    "orders":[
      {"id":"PO1","supplier":"Acme","freight":10,"lines":[
        {"item":"bolt","quantity":100,"unit":"box","price":6}]},
      {"id":"PO2","supplier":"Acme","freight":10,"lines":[
        {"item":"bolt","quantity":100,"unit":"box","price":6}]}],
    "receipts":[
      {"id":"R1","order":"PO1","lines":[{"item":"bolt","quantity":1,"unit":"box"}]},
      {"id":"R2","order":"PO2","lines":[{"item":"bolt","quantity":0.99,"unit":"box"}]}],
    "earlier_invoices":[],
    "invoices":[
      {"id":"I1","supplier":"Acme","order":"PO1","freight":10,"lines":[
        {"item":"bolt","quantity":100,"unit":"box","amount":600}]},
      {"id":"I2","supplier":"Acme","order":"PO2","freight":10,"lines":[
        {"item":"bolt","quantity":100,"unit":"box","amount":600}]},
      {"id":"I3","supplier":"Acme","order":"PO2","freight":10,"lines":[
        {"item":"bolt","quantity":0.99,"unit":"box","amount":7}]}]}
    `
  expect paid_now(books) == ["16.00", "0.00", "15.94"]
}
