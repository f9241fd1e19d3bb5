// These tests run the real main on a simulated machine.
import tasks
import server/scenarios { CommandResult, run_command, start_command }

const example: Str = embed "../examples/books.json"
const example_report: Str = embed "../examples/books.txt"

fn with_tool(scene: fn()) {
  scenarios.run(main, autostart: false, files: [("books.json", example)], scene)
}

// Runs the command once, on a new machine that has the example in books.json.
pub fn run(arguments: Str, input: Str = "") -> CommandResult {
  var result = CommandResult {}
  with_tool(() => { result = run_command(arguments, input: input) })
  result
}

pub fn refused(message: Str) -> CommandResult {
  CommandResult { exit_code: 2, stderr: "invoice-match: {message}\n" }
}

test "the example is reported from a file or standard input, and a hold exits with 1"
    with scenarios {
  with_tool(() => {
    expected = CommandResult { exit_code: 1, stdout: example_report }
    expect run_command("books.json") == expected
    expect run_command("", input: example) == expected
    expect run_command("-", input: example) == expected
  })
}

test "it exits with 0 if every invoice is clear" with scenarios {
  books = example.replace(`"quantity": 79`, `"quantity": 84`).replace("324.10", "322")
  with_tool(() => { expect run_command("", input: books).exit_code == 0 })
}

test "--json names each hold's reason" with scenarios {
  with_tool(() => {
    decisions = json.parse(run_command("--json books.json").stdout).root()
    expect decisions.item(0).at("status").text() == "clear"
    expect decisions.item(1).at("holds").json()
      == `[{"reason":"not_received","line":1,"excess":{"quantity":5.000000,"unit":"piece"}}]`
  })
}

test "bad input is refused with its place, and nothing is decided" with scenarios {
  with_tool(() => {
    expect run_command("x") == refused(`"x": no such file or folder`)
    expect run_command("", input: example.replace(`"R2"`, `"R1"`))
      == refused("receipt R1: its id is used twice")
    expect run_command("", input: example.replace("324.10", "324.105"))
      == refused(`"invoices[2].lines[1].amount": must have at most 2 digits after the point`)
    expect run_command("", input: example.replace("324.10", "-1"))
      == refused(`"invoices[2].lines[1].amount": must be at least 0`)
    expect run_command("", input: example.replace("quantity_percent", "quantity")) == refused(
      `"tolerances": line 5: the name at column 5 isn't allowed here. Did you mean quantity_percent?`
    )
  })
}

test "a name can't forge a line of the report" with scenarios {
  with_tool(() => {
    stdout = run_command("", input: example.replace(`"I4"`, `"I4\nCLEAR Acme I4"`)).stdout
    expect stdout.lines().count(row => row.starts_with("CLEAR")) == 1
  })
}

test "a reader that goes away ends the tool with 3" with scenarios {
  with_tool(() => {
    process = start_command("books.json")
    process.close_output()
    expect process.wait_for_exit(1m) == 3
  })
}

// Changes one byte of the example, or truncates it there.
test "damaged input doesn't crash or hang the program" (position: u16, new_byte: u8?) {
  var input = copy example.bytes
  index = Int(position) % input.size
  if new_byte is some(byte) { input[index] = byte } else { input.truncate(index) }
  _ = tasks.isolated(limits: tasks.Limits { cpu: :total(1s), memory: 1 << 28 }, () => {
    Books.from_json(input).decide().size catch _ { 0 }
  })
}

// Acme has an order for 100 boxes of bolts, and each receipt brought 10 of them.
fn bolt_books(receipts: [Str], earlier: [Str], invoices: [Str]) -> Text {
  deliveries = receipts.map(id => {
    `{"id":"` + id + `","order":"PO1","lines":[{"item":"bolt","quantity":10,"unit":"box"}]}`
  })

  members: List<Text> = [
    `"conversions":[{"item":"bolt","unit":"box","equals":12,"of":"piece"}]`,
    `"orders":[{"id":"PO1","supplier":"Acme",`
      + `"lines":[{"item":"bolt","quantity":100,"unit":"box","price":6}]}]`,
    "\"receipts\":[{deliveries.join(",")}]",
    "\"earlier_invoices\":[{earlier.join(",")}]",
    "\"invoices\":[{invoices.join(",")}]",
  ]
  "\{{members.join(",")}}"
}

// An invoice for bolts, with a credit note for each of `credits`.
fn bolt_invoice(id: Str, quantity: Int, unit: Str, amount: Str, credits: [Text] = []) -> Text {
  line = "\{\"item\":\"bolt\",\"quantity\":{quantity},\"unit\":\"{unit}\",\"amount\":{amount}}"
  notes = List.filled_by(credits.size, at => "\{\"id\":\"C{at + 1}\",\"lines\":[{credits[at]}]}")
  members: List<Text> = [
    `"id":"` + id + `","supplier":"Acme","order":"PO1"`,
    "\"lines\":[{line}]",
    "\"credit_notes\":[{notes.join(",")}]",
  ]
  "\{{members.join(",")}}"
}

// PO1 allows 40.00 of freight, and has 20% tax. R1 brought `boxes` of its bolts, if any.
fn taxed_books(boxes: Int, earlier: [Text], invoices: [Text]) -> Text {
  receipts: List<Str> = if boxes > 0 { ["R1"] } else { [] }
  bolt_books(receipts, earlier.map(each => each[..]), invoices.map(each => each[..]))
    .replace(`"PO1","supplier":"Acme"`, `"PO1","supplier":"Acme","freight":40,"tax_percent":20`)
    .replace(`"quantity":10,"unit":"box"}`, "\"quantity\":{boxes},\"unit\":\"box\"}")
}

// It bills `amount` for 10 boxes, and has any other `members`.
fn whole_invoice(id: Str, amount: Str, members: Str) -> Text {
  bolt_invoice(id, 10, "box", amount).replace(`"credit_notes":[]`, members)
}

fn expect_report(books: Str, exit_code: u8, stdout: Str) {
  with_tool(() => {
    expect run_command("", input: books) == CommandResult { exit_code, stdout }
  })
}

fn with_short_pay(books: Str, value: Str = "true") -> Text {
  books.replace(`"orders"`, `"short_pay":` + value + `,"orders"`)
}

// Returns each hold's figure.
fn paid_now(books: Str) -> List<Text> {
  stdout = run_command("", input: with_short_pay(books)).stdout
  stdout.lines().filter_map(row => row.strip_prefix("  pay now: ").map(amount => "{amount}"))
}

test "two holds aren't paid now for the same goods" with scenarios {
  invoices = [bolt_invoice("I1", 10, "box", "65"), bolt_invoice("I2", 120, "piece", "66")]
  with_tool(() => {
    expect paid_now(taxed_books(10, [], invoices)) == ["60.00", "0.00"]
    expect paid_now(taxed_books(15, [], invoices)) == ["60.00", "30.00"]
    expect paid_now(taxed_books(20, [], invoices)) == ["60.00", "60.00"]
  })
}

test "a hold isn't paid now for goods that a later invoice clears with" with scenarios {
  invoices = [bolt_invoice("I1", 10, "box", "65"), bolt_invoice("I2", 10, "box", "60")]
  with_tool(() => { expect paid_now(taxed_books(15, [], invoices)) == ["30.00"] })
}

test "two holds aren't paid now for more freight than their order allows" with scenarios {
  invoices = ["I1", "I2"].map(id => whole_invoice(id, "65", `"freight":25,"tax":18`))
  with_tool(() => {
    expect paid_now(taxed_books(20, [], invoices)) == ["102.00", "90.00"]
  })
}

test "a hold that's listed twice is paid now only once" with scenarios {
  invoices = ["I1", " i1"].map(id => bolt_invoice(id, 10, "box", "65"))
  with_tool(() => {
    expect paid_now(taxed_books(20, [], invoices)) == ["60.00", "0.00"]
  })
}

test "a hold that's paid nothing leaves its id and its goods for the next" with scenarios {
  unpaid = each(bolt_invoice("I1", 10, "sack", "65"), whole_invoice("I1", "0", `"tax":1`))
  books = taxed_books(10, [], [unpaid, bolt_invoice("I1", 10, "box", "65")])
  with_tool(() => { expect paid_now(books) == ["0.00", "60.00"] })
}

test "a hold is paid now whatever its own credit notes are called" with scenarios {
  notes = `"credit_notes":[{"id":"Withheld 1","lines":[]},{"id":" withheld 3","lines":[]}]`.replace(
    "Withheld 1",
    each("Withheld 1", "withheld1"),
  )
  invoices = [bolt_invoice("I1", 10, "box", "65"), whole_invoice("I2", "66", notes)]
  with_tool(() => {
    expect paid_now(taxed_books(15, [], invoices)) == ["60.00", "30.00"]
  })
}

test "a hold that loses goods to another isn't paid what its suggested note takes off"
    with scenarios {
  // Without the resin, I2's paint would be within the invoice tolerance.
  books = `
    {"tolerances":{"price":{"percent":2},"invoice":{"amount":5}},
    "orders":[{"id":"PO1","supplier":"Acme","lines":[
      {"item":"resin","quantity":100,"unit":"kg","price":2.5},
      {"item":"paint","quantity":40,"unit":"l","price":8}]}],
    "receipts":[{"id":"R1","order":"PO1","lines":[
      {"item":"resin","quantity":100,"unit":"kg"},{"item":"paint","quantity":40,"unit":"l"}]}],
    "earlier_invoices":[],
    "invoices":[
      {"id":"I1","supplier":"Acme","order":"PO1","lines":[
        {"item":"resin","quantity":100,"unit":"kg","amount":300}]},
      {"id":"I2","supplier":"Acme","order":"PO1","lines":[
        {"item":"resin","quantity":100,"unit":"kg","amount":253},
        {"item":"paint","quantity":40,"unit":"l","amount":324.10}]}]}
    `
  with_tool(() => { expect paid_now(books) == ["250.00", "320.00"] })
}

test "a payment that other holds lower shows the second note" with scenarios {
  invoices = [bolt_invoice("I1", 10, "box", "65"), bolt_invoice("I2", 10, "box", "66")]
  report = """
    HOLD Acme I1: amount 65.00, variance 5.00
      line 1: 10 box of bolt for 65.00; PO1 line 1 says 60.00; R1 (10 box)
      held: line 1 is 5.00 over the order's price (0.00 allowed)
      released by:
        a credit note for 5.00
          5.00 off line 1
      pay now: 60.00
    HOLD Acme I2: amount 66.00, variance 6.00
      line 1: 10 box of bolt for 66.00; PO1 line 1 says 60.00; R1 (10 box)
      held: line 1 is 6.00 over the order's price (0.00 allowed)
      released by:
        a credit note for 6.00
          6.00 off line 1
      pay now: 30.00
        other holds are paid first, so also withhold 30.00
          30.00 and 5 box off line 1

    """
  expect_report(with_short_pay(taxed_books(15, [], invoices)), 1, report)
}

test "the second note has freight and tax, and ends its decision in --json" with scenarios {
  invoices = [
    whole_invoice("I1", "65", `"freight":25,"tax":18`),
    whole_invoice("I2", "66", `"freight":25,"tax":18.20`),
  ]
  books = with_short_pay(taxed_books(15, [], invoices))
  rows = """
      pay now: 54.00
        other holds are paid first, so also withhold 48.00
          30.00 and 5 box off line 1
          10.00 off freight
          8.00 off tax

    """
  ending = `
    "pay_now":54.00,"also_withhold":{"receipt":[],
    "credit_note":[{"line":1,"amount":30.00,"goods":{"quantity":5.000000,"unit":"box"}}],
    "freight":10.00,"tax":8.00}}
    `
  with_tool(() => {
    expect run_command("", input: books).stdout.ends_with(rows)

    decisions = json.parse(run_command("--json", input: books).stdout).root()
    expect decisions.item(0).json().ends_with(`"pay_now":102.00}`)
    expect decisions.item(1).json().ends_with(ending.words().list().join(""))
  })
}

test "no second note is shown if the payment isn't lowered, or nothing is paid" with scenarios {
  // I2's bolts are free, so losing five boxes of them to I1 costs it nothing.
  with_bolts = `"lines":[{"item":"nut","quantity":1,"unit":"box","amount":3},`
  nuts = `{"item":"nut","quantity":1,"unit":"box"}`
  first = bolt_invoice("I1", 10, "box", "65")
  free = taxed_books(
    15,
    [],
    [first, bolt_invoice("I2", 10, "box", "0").replace(`"lines":[`, with_bolts)],
  )
    .replace(`"price":6}`, `"price":6},` + nuts.replace("}", `,"price":2}`))
    .replace(`15,"unit":"box"}`, `15,"unit":"box"},` + nuts)
  gone = taxed_books(10, [], [first, bolt_invoice("I2", 10, "box", "66")])
  with_tool(() => {
    expect run_command("", input: with_short_pay(free)).stdout.ends_with("  pay now: 2.00\n")
    expect run_command("", input: with_short_pay(gone)).stdout.ends_with("  pay now: 0.00\n")
  })
}

test "what other holds leave has to be 1% of all that a hold bills" with scenarios {
  // I2's own note leaves 20 boxes, and I1 leaves it 11 pieces of those, or 12.
  (pieces, paid) = each((229, ["114.50", "0.00"]), (228, ["114.00", "6.00"]))
  invoices = [bolt_invoice("I1", pieces, "piece", "200"), bolt_invoice("I2", 100, "box", "600")]
  with_tool(() => {
    expect paid_now(taxed_books(20, [], invoices)) == [paid[0], paid[1]]
  })
}

test "a second note for 0.00 is shown if it moves the freight to another order" with scenarios {
  // I1 gets the sample, so I2's freight goes to PO2. Without the note, it would be recorded on PO1,
  // whose freight I3 is paid, and PO2's could be paid again.
  books = `
    {"short_pay":true,"orders":[
      {"id":"PO1","supplier":"Acme","freight":10,"lines":[
        {"item":"sample","quantity":1,"unit":"box","price":0},
        {"item":"nut","quantity":2,"unit":"box","price":2}]},
      {"id":"PO2","supplier":"Acme","freight":10,"lines":[
        {"item":"bolt","quantity":2,"unit":"box","price":6}]}],
    "receipts":[{"id":"R1","order":"PO1","lines":[
      {"item":"sample","quantity":1,"unit":"box"},{"item":"nut","quantity":2,"unit":"box"},
      {"order":"PO2","item":"bolt","quantity":2,"unit":"box"}]}],
    "earlier_invoices":[],
    "invoices":[
      {"id":"I1","supplier":"Acme","order":"PO1","lines":[
        {"item":"sample","quantity":1,"unit":"box","amount":0},
        {"item":"nut","quantity":1,"unit":"box","amount":3}]},
      {"id":"I2","supplier":"Acme","order":"PO1","freight":10,"lines":[
        {"item":"sample","quantity":1,"unit":"box","amount":0},
        {"order":"PO2","item":"bolt","quantity":1,"unit":"box","amount":7}]},
      {"id":"I3","supplier":"Acme","order":"PO1","freight":10,"lines":[
        {"item":"nut","quantity":1,"unit":"box","amount":3}]}]}
    `
  rows = """
      pay now: 16.00
        other holds are paid first, so also withhold 0.00
          0.00 and 1 box off line 1

    """
  with_tool(() => {
    stdout = run_command("", input: books).stdout
    expect stdout.contains(rows) and stdout.ends_with("  pay now: 12.00\n")

    // If the freight goes to PO2 either way, the note changes nothing that's paid.
    own = books
      .replace(`"I2","supplier":"Acme","order":"PO1"`, `"I2","supplier":"Acme","order":"PO2"`)
      .replace(
        `{"item":"sample","quantity":1,"unit":"box","amount"`,
        `{"order":"PO1","item":"sample","quantity":1,"unit":"box","amount"`,
      )
    expect run_command("", input: own).stdout.contains("  pay now: 16.00\nHOLD")
  })
}
