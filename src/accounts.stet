// Keeps what's been ordered, received and billed on each order line.
//
// Think of an order line's goods as laid end to end, in the order that they were received. Invoices
// use them up from the start, so one number says which of them are already billed.
import ./numbers { Amount, Count, Price, hundred_percent }
import ./variance { Line, Tolerances, is_clear }

pub data Balance { ordered: Count = 0, received: Count = 0, billed: Count = 0 }

// The goods that were ordered and arrived, and aren't billed yet.
pub fn Balance.available(self) -> Count { max(min(@ordered, @received) - @billed, 0) }

// An invoice line, with the account of the order line that it bills, if there is one.
pub data Charge { account: Size?, quantity: Count, amount: Amount, price: Price }

// A charge, and how its account stood just before it.
pub data Entry { charge: Charge, balance: Balance }

pub fn Entry.line(self) -> Line {
  Line {
    quantity: @charge.quantity,
    amount: @charge.amount,
    price: @charge.price,
    available: @balance.available(),
  }
}

// The goods from `start` up to `end` are the ones that support the charge.
pub fn Entry.start(self) -> Count { @balance.billed }

pub fn Entry.end(self) -> Count { @start() + @line().matched() }

// The part of the charge that's more than what's left on the order.
pub fn Entry.not_ordered(self) -> Count {
  max(@charge.quantity - max(@balance.ordered - @balance.billed, 0), 0)
}

// The part of the charge that only lacks a receipt.
pub fn Entry.not_received(self) -> Count { @line().excess() - @not_ordered() }

// The goods that have to arrive to support all of the charge that was ordered. That's more than
// `not_received` if earlier charges are waiting for theirs.
pub fn Entry.shortfall(self) -> Count {
  max(min(@balance.billed + @charge.quantity, @balance.ordered) - @balance.received, 0)
}

pub data Settlement { is_clear: Bool, entries: List<Entry> }

pub type Accounts { pub readonly balances: List<Balance> = [] }

pub fn Accounts.new() -> Accounts { Accounts {} }

pub fn Accounts.open(edit self, ordered: Count) -> Size {
  @balances.push(Balance { ordered })
  @balances.size - 1
}

pub fn Accounts.receive(edit self, account: Size, quantity: Count) {
  @balances[account].received += quantity
}

// Records charges that were approved, whether or not the goods have arrived.
pub fn Accounts.bill(edit self, charges: [Charge]) {
  for charge in charges {
    if charge.account is some(account) { @balances[account].billed += charge.quantity }
  }
}

// An invoice may bill one order line several times, so each charge sees those before it.
fn Accounts.entries(self, charges: [Charge]) -> List<Entry> {
  var entries = List<Entry>(), pending = Map<Size, Count>()
  for charge in charges {
    var balance = Balance {}
    if charge.account is some(account) {
      earlier = pending.get(account) else 0
      balance = @balances[account]
      balance.billed += earlier
      pending[account] = earlier + charge.quantity
    }

    entries.push(Entry { charge, balance })
  }

  entries
}

// Judges an invoice's charges, and bills them if they clear.
pub fn Accounts.settle(edit self, charges: [Charge], tolerances: Tolerances) -> Settlement {
  entries = @entries(charges)
  clears = is_clear(entries.map(entry => entry.line()), tolerances)
  if clears { @bill(charges) }
  Settlement { is_clear: clears, entries }
}
