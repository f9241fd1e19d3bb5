// These tests run the real main on a simulated machine, and are about its input, its output and its
// exit codes. Those in command/ are about the rules, by subject.
import tasks
import server/scenarios { CommandResult, run_command, start_command }

const example: Str = embed "../examples/books.json"
const example_report: Str = embed "../examples/books.txt"
const first_books: Str = embed "../examples/first.json"
const readme: Str = embed "../README.md"

fn with_tool(scene: fn()) {
  scenarios.run(main, autostart: false, files: [("books.json", example)], scene)
}

// Runs the command once, on a new machine that has the example in books.json.
pub fn run(arguments: Str, input: Str = "") -> CommandResult {
  var result = CommandResult {}
  with_tool(() => { result = run_command(arguments, input: input) })
  result
}

pub fn refused(message: Str) -> CommandResult {
  CommandResult { exit_code: 2, stderr: "invoice-match: {message}\n" }
}

// The example, with each text changed to its partner. Each has to be there exactly once.
fn example_with(changes: [(Str, Str)]) -> Text {
  var books: Text = example
  for (from, to) in changes {
    expect books.count(from) == 1
    books = books.replace(from, to)
  }

  books
}

test "the example is reported from a file or standard input, and a hold exits with 1"
    with scenarios {
  expected = CommandResult { exit_code: 1, stdout: example_report }
  expect run("books.json") == expected
  expect run("", example) == expected
  expect run("-", example) == expected
}

fn indented(text: Str) -> Text { text.lines().map(row => "    {row}\n").join("") }

test "README.md shows the first example and its whole report" with scenarios {
  result = run("", first_books)
  expect result.exit_code == 1
  expect readme.contains("\n\n{indented(first_books)}\n")
  expect readme.contains("\n\n{indented(result.stdout)}\n")
}

test "it exits with 0 if every invoice is clear" with scenarios {
  books = example_with([(`"quantity": 79`, `"quantity": 84`), ("324.10", "322")])
  expect run("", books).exit_code == 0
}

test "--json names each hold's reason" with scenarios {
  decisions = json.parse(run("--json books.json").stdout).root()
  expect decisions.item(0).at("status").text() == "clear"
  expect decisions.item(1).at("holds").json()
    == `[{"reason":"not_received","line":1,"excess":{"quantity":5.000000,"unit":"piece"}}]`
}

test "bad input is refused with its place, and nothing is decided" with scenarios {
  expect run("x") == refused(`"x": no such file or folder`)
  expect run("", example_with([(`"R2"`, `"R1"`)])) == refused("receipt R1: its id is used twice")
  expect run("", example_with([("324.10", "324.105")]))
    == refused(`"invoices[2].lines[1].amount": must have at most 2 digits after the point`)
  expect run("", example_with([("324.10", "-1")]))
    == refused(`"invoices[2].lines[1].amount": must be at least 0`)
  expect run("", example_with([("quantity_percent", "quantity")])) == refused(
    `"tolerances": line 5: the name at column 5 isn't allowed here. Did you mean quantity_percent?`
  )
}

test "a name can't forge a line of the report" with scenarios {
  stdout = run("", example_with([(`"I4"`, `"I4\nCLEAR Acme I4"`)])).stdout
  expect stdout.lines().count(row => row.starts_with("CLEAR")) == 1
}

test "a reader that goes away ends the tool with 3" with scenarios {
  with_tool(() => {
    process = start_command("books.json")
    process.close_output()
    expect process.wait_for_exit(1m) == 3
  })
}

// Changes one byte of the example, or truncates it there.
test "damaged input doesn't crash or hang the program" (position: u16, new_byte: u8?) {
  var input = copy example.bytes
  index = Int(position) % input.size
  if new_byte is some(byte) { input[index] = byte } else { input.truncate(index) }
  _ = tasks.isolated(limits: tasks.Limits { cpu: :total(1s), memory: 1 << 28 }, () => {
    Books.from_json(input).decide().size catch _ { 0 }
  })
}
