// Documents that repeat an id.
import server/scenarios
import ../main { run }
import ./helpers { bolt_books, bolts, expect_report }

test "a held invoice is a duplicate if its reissue clears later in the same run" with scenarios {
  invoices = [bolts("I2", 10, "box", 65), bolts("I2", 10, "box", 60)]
  report = """
    HOLD Acme I2: amount 65.00, variance 65.00
      held: this supplier's invoice with the same id was already approved
    CLEAR Acme I2: amount 60.00, variance 0.00
      line 1: 10 box of bolt for 60.00; PO1 line 1 says 60.00; R1 (10 box)

    """
  expect_report(bolt_books(received: [10, 10], invoices: invoices), 1, report)
}

test "an invoice id with a space left out is a duplicate, but one with a hyphen isn't"
    with scenarios {
  books = bolt_books(received: [20], earlier: [bolts("INV 1", 10, "box", 60)], invoices: [
    bolts("INV1", 10, "box", 60),
    bolts("INV-1", 10, "box", 60),
  ])
  report = """
    HOLD Acme INV1: amount 60.00, variance 60.00
      held: this supplier's invoice with the same id was already approved
    CLEAR Acme INV-1: amount 60.00, variance 0.00
      line 1: 10 box of bolt for 60.00; PO1 line 1 says 60.00; R1 (10 box)

    """
  expect_report(books, 1, report)
}

test "a receipt that's entered again with a zero-width space is refused" with scenarios {
  books = `
    {"orders":[
      {"id":"PO1","supplier":"Acme","lines":[{"item":"bolt","quantity":100,"unit":"box","price":6}]}],
    "receipts":[
      {"id":"R1","order":"PO1","lines":[{"item":"bolt","quantity":10,"unit":"box"}]},
      {"id":"R1\u200b","order":"PO1","lines":[{"item":"bolt","quantity":10,"unit":"box"}]}],
    "earlier_invoices":[],
    "invoices":[
      {"id":"I1","supplier":"Acme","order":"PO1","lines":[
        {"item":"bolt","quantity":20,"unit":"box","amount":120}]}]}
    `
  result = run("", books)
  expect (result.exit_code, result.stdout) == (2, "")
  expect result.stderr.contains("receipt R1") and result.stderr.contains("its id is used twice")
}
