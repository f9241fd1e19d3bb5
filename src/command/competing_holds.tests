// What's paid now on holds that bill the same goods or freight, or have the same id.
import json
import server/scenarios
import ../documents { CreditNote }
import ../main { run }
import ../units { Quantity }
import ./helpers { bolts, expect_report, paid_now, short_paid_books }

test "two holds aren't paid now for the same goods" with scenarios {
  invoices = [bolts("I1", 10, "box", 65), bolts("I2", 120, "piece", 66)]
  expect paid_now(short_paid_books(received: 10, invoices: invoices)) == ["60.00", "0.00"]
  expect paid_now(short_paid_books(received: 15, invoices: invoices)) == ["60.00", "30.00"]
  expect paid_now(short_paid_books(received: 20, invoices: invoices)) == ["60.00", "60.00"]
}

test "a hold isn't paid now for goods that a later invoice clears with" with scenarios {
  invoices = [bolts("I1", 10, "box", 65), bolts("I2", 10, "box", 60)]
  expect paid_now(short_paid_books(received: 15, invoices: invoices)) == ["30.00"]
}

test "two holds aren't paid now for more freight than their order allows" with scenarios {
  invoices = ["I1", "I2"].map(id => bolts(id, 10, "box", 65, freight: 25, tax: 18))
  expect paid_now(short_paid_books(received: 20, invoices: invoices)) == ["102.00", "90.00"]
}

test "a hold that's listed twice is paid now only once" with scenarios {
  invoices = ["I1", " i1"].map(id => bolts(id, 10, "box", 65))
  expect paid_now(short_paid_books(received: 20, invoices: invoices)) == ["60.00", "0.00"]
}

test "a hold that's paid nothing leaves its id and its goods for the next" with scenarios {
  unpaid = each(bolts("I1", 10, "sack", 65), bolts("I1", 10, "box", 0, tax: 1))
  invoices = [unpaid, bolts("I1", 10, "box", 65)]
  expect paid_now(short_paid_books(received: 10, invoices: invoices)) == ["0.00", "60.00"]
}

test "a hold is paid now whatever its own credit notes are called" with scenarios {
  ids: [Str; 2] = [each("Withheld 1", "withheld1"), " withheld 3"]
  notes = ids.map(id => CreditNote { id, lines: [] })
  invoices = [bolts("I1", 10, "box", 65), bolts("I2", 10, "box", 66, notes: notes)]
  expect paid_now(short_paid_books(received: 15, invoices: invoices)) == ["60.00", "30.00"]
}

test "a hold that loses goods to another isn't paid what its suggested note takes off"
    with scenarios {
  // Without the resin, I2's paint would be within the invoice tolerance.
  books = `
    {"short_pay":true,
    "tolerances":{"price":{"percent":2},"invoice":{"amount":5}},
    "orders":[{"id":"PO1","supplier":"Acme","lines":[
      {"item":"resin","quantity":100,"unit":"kg","price":2.5},
      {"item":"paint","quantity":40,"unit":"l","price":8}]}],
    "receipts":[{"id":"R1","order":"PO1","lines":[
      {"item":"resin","quantity":100,"unit":"kg"},{"item":"paint","quantity":40,"unit":"l"}]}],
    "earlier_invoices":[],
    "invoices":[
      {"id":"I1","supplier":"Acme","order":"PO1","lines":[
        {"item":"resin","quantity":100,"unit":"kg","amount":300}]},
      {"id":"I2","supplier":"Acme","order":"PO1","lines":[
        {"item":"resin","quantity":100,"unit":"kg","amount":253},
        {"item":"paint","quantity":40,"unit":"l","amount":324.10}]}]}
    `
  expect paid_now(books) == ["250.00", "320.00"]
}

test "what other holds leave has to be 1% of all that a hold bills" with scenarios {
  // I2's own note leaves 20 boxes, and I1 leaves it 11 pieces of those, or 12.
  (pieces, paid) = each((229, ["114.50", "0.00"]), (228, ["114.00", "6.00"]))
  invoices = [bolts("I1", Quantity(pieces), "piece", 200), bolts("I2", 100, "box", 600)]
  expect paid_now(short_paid_books(received: 20, invoices: invoices)) == [paid[0], paid[1]]
}

test "a payment that other holds lower shows the second note" with scenarios {
  invoices = [bolts("I1", 10, "box", 65), bolts("I2", 10, "box", 66)]
  report = """
    HOLD Acme I1: amount 65.00, variance 5.00
      line 1: 10 box of bolt for 65.00; PO1 line 1 says 60.00; R1 (10 box)
      held: line 1 is 5.00 over the order's price (0.00 allowed)
      released by:
        a credit note for 5.00
          5.00 off line 1
      pay now: 60.00
    HOLD Acme I2: amount 66.00, variance 6.00
      line 1: 10 box of bolt for 66.00; PO1 line 1 says 60.00; R1 (10 box)
      held: line 1 is 6.00 over the order's price (0.00 allowed)
      released by:
        a credit note for 6.00
          6.00 off line 1
      pay now: 30.00
        other holds are paid first, so also withhold 30.00
          30.00 and 5 box off line 1

    """
  expect_report(short_paid_books(received: 15, invoices: invoices), 1, report)
}

test "the second note has freight and tax, and ends its decision in --json" with scenarios {
  invoices = [
    bolts("I1", 10, "box", 65, freight: 25, tax: 18),
    bolts("I2", 10, "box", 66, freight: 25, tax: 18.20),
  ]
  books = short_paid_books(received: 15, invoices: invoices)
  rows = """
      pay now: 54.00
        other holds are paid first, so also withhold 48.00
          30.00 and 5 box off line 1
          10.00 off freight
          8.00 off tax

    """
  ending = `
    "pay_now":54.00,"also_withhold":{"receipt":[],
    "credit_note":[{"line":1,"amount":30.00,"goods":{"quantity":5.000000,"unit":"box"}}],
    "freight":10.00,"tax":8.00}}
    `
  expect run("", books).stdout.ends_with(rows)

  decisions = json.parse(run("--json", books).stdout).root()
  expect decisions.item(0).json().ends_with(`"pay_now":102.00}`)
  expect decisions.item(1).json().ends_with(ending.words().list().join(""))
}

test "no second note is shown if nothing is paid" with scenarios {
  invoices = [bolts("I1", 10, "box", 65), bolts("I2", 10, "box", 66)]
  expect run("", short_paid_books(received: 10, invoices: invoices)).stdout
    .ends_with("  pay now: 0.00\n")
}

test "no second note is shown if the payment isn't lowered" with scenarios {
  // I2's bolts are free, so losing five boxes of them to I1 costs it nothing.
  books = `
    {"short_pay":true,
    "conversions":[{"item":"bolt","unit":"box","equals":12,"of":"piece"}],
    "orders":[
      {"id":"PO1","supplier":"Acme","freight":40,"tax_percent":20,"lines":[
        {"item":"bolt","quantity":100,"unit":"box","price":6},
        {"item":"nut","quantity":1,"unit":"box","price":2}]}],
    "receipts":[
      {"id":"R1","order":"PO1","lines":[
        {"item":"bolt","quantity":15,"unit":"box"},{"item":"nut","quantity":1,"unit":"box"}]}],
    "earlier_invoices":[],
    "invoices":[
      {"id":"I1","supplier":"Acme","order":"PO1","lines":[
        {"item":"bolt","quantity":10,"unit":"box","amount":65}]},
      {"id":"I2","supplier":"Acme","order":"PO1","lines":[
        {"item":"nut","quantity":1,"unit":"box","amount":3},
        {"item":"bolt","quantity":10,"unit":"box","amount":0}]}]}
    `
  expect run("", books).stdout.ends_with("  pay now: 2.00\n")
}

test "a second note for 0.00 is shown if it moves the freight to another order" with scenarios {
  // I1 gets the sample, so I2's freight goes to PO2. Without the note, it would be recorded on PO1,
  // whose freight I3 is paid, and PO2's could be paid again.
  books = `
    {"short_pay":true,
    "orders":[
      {"id":"PO1","supplier":"Acme","freight":10,"lines":[
        {"item":"sample","quantity":1,"unit":"box","price":0},
        {"item":"nut","quantity":2,"unit":"box","price":2}]},
      {"id":"PO2","supplier":"Acme","freight":10,"lines":[
        {"item":"bolt","quantity":2,"unit":"box","price":6}]}],
    "receipts":[
      {"id":"R1","order":"PO1","lines":[
        {"item":"sample","quantity":1,"unit":"box"},
        {"item":"nut","quantity":2,"unit":"box"}]},
      {"id":"R2","order":"PO2","lines":[{"item":"bolt","quantity":2,"unit":"box"}]}],
    "earlier_invoices":[],
    "invoices":[
      {"id":"I1","supplier":"Acme","order":"PO1","lines":[
        {"item":"sample","quantity":1,"unit":"box","amount":0},
        {"item":"nut","quantity":1,"unit":"box","amount":3}]},
      {"id":"I2","supplier":"Acme","order":"PO1","freight":10,"lines":[
        {"item":"sample","quantity":1,"unit":"box","amount":0},
        {"item":"bolt","quantity":1,"unit":"box","amount":7,"order":"PO2"}]},
      {"id":"I3","supplier":"Acme","order":"PO1","freight":10,"lines":[
        {"item":"nut","quantity":1,"unit":"box","amount":3}]}]}
    `
  report = """
    HOLD Acme I1: amount 3.00, variance 1.00
      line 1: 1 box of sample for 0.00; PO1 line 1 says 0.00; R1 (1 box)
      line 2: 1 box of nut for 3.00; PO1 line 2 says 2.00; R1 (1 box)
      held: line 2 is 1.00 over the order's price (0.00 allowed)
      released by:
        a credit note for 1.00
          1.00 off line 2
      pay now: 2.00
    HOLD Acme I2: amount 17.00, variance 1.00
      line 1: 1 box of sample for 0.00; PO1 line 1 says 0.00; R1 (1 box)
      line 2: 1 box of bolt for 7.00; PO2 line 1 says 6.00; R2 (1 box)
      freight: 10.00; 20.00 allowed
      held: line 2 is 1.00 over the order's price (0.00 allowed)
      released by:
        a credit note for 1.00
          1.00 off line 2
      pay now: 16.00
        other holds are paid first, so also withhold 0.00
          0.00 and 1 box off line 1
    HOLD Acme I3: amount 13.00, variance 1.00
      line 1: 1 box of nut for 3.00; PO1 line 2 says 2.00; R1 (1 box)
      freight: 10.00; 10.00 allowed
      held: line 1 is 1.00 over the order's price (0.00 allowed)
      released by:
        a credit note for 1.00
          1.00 off line 1
      pay now: 12.00

    """
  expect_report(books, 1, report)
}

test "a second note for 0.00 isn't shown if the freight stays where it was" with scenarios {
  // I1 gets the sample, but I2's own order is PO2, so its freight goes there either way.
  books = `
    {"short_pay":true,
    "orders":[
      {"id":"PO1","supplier":"Acme","freight":10,"lines":[
        {"item":"sample","quantity":1,"unit":"box","price":0},
        {"item":"nut","quantity":2,"unit":"box","price":2}]},
      {"id":"PO2","supplier":"Acme","freight":10,"lines":[
        {"item":"bolt","quantity":2,"unit":"box","price":6}]}],
    "receipts":[
      {"id":"R1","order":"PO1","lines":[
        {"item":"sample","quantity":1,"unit":"box"},
        {"item":"nut","quantity":2,"unit":"box"}]},
      {"id":"R2","order":"PO2","lines":[{"item":"bolt","quantity":2,"unit":"box"}]}],
    "earlier_invoices":[],
    "invoices":[
      {"id":"I1","supplier":"Acme","order":"PO1","lines":[
        {"item":"sample","quantity":1,"unit":"box","amount":0},
        {"item":"nut","quantity":1,"unit":"box","amount":3}]},
      {"id":"I2","supplier":"Acme","order":"PO2","freight":10,"lines":[
        {"item":"sample","quantity":1,"unit":"box","amount":0,"order":"PO1"},
        {"item":"bolt","quantity":1,"unit":"box","amount":7,"order":"PO2"}]},
      {"id":"I3","supplier":"Acme","order":"PO1","freight":10,"lines":[
        {"item":"nut","quantity":1,"unit":"box","amount":3}]}]}
    `
  expect run("", books).stdout.contains("  pay now: 16.00\nHOLD")
}
