// Keeps what's been ordered, received and billed on each order line.
//
// Think of an order line's goods as laid end to end, in the order that they were received. Invoices
// use them up from the start, so one number says which of them are already billed.
import ./numbers { Amount, Count, LineCount, Price, max_count }
import ./policy
import ./variance { Line, Tolerances, is_clear }

pub data Balance { ordered: LineCount = 0, received: Count = 0, billed: Count = 0 }

// The goods that were ordered and arrived, and aren't billed yet.
pub fn Balance.available(self) -> Count { max(min(@ordered, @received) - @billed, 0) }

// An invoice line, with the account of the order line that it bills, if there is one.
pub data Charge { account: Size?, quantity: Count, amount: Amount, price: Price }

pub fn Charge.is_empty(self) -> Bool { @quantity == 0 and @amount == 0 }

// A charge, and how its account stood just before it.
pub data Entry { charge: Charge, balance: Balance }

pub fn Entry.line(self) -> Line {
  claim result.available == unbilled(@balance)
  claim result.quantity == @charge.quantity and result.amount == @charge.amount
  claim result.price == @charge.price

  Line {
    quantity: @charge.quantity,
    amount: @charge.amount,
    price: @charge.price,
    available: @balance.available(),
  }
}

// The goods from `start` up to `end` are the ones that support the charge.
pub fn Entry.start(self) -> Count { @balance.billed }

pub fn Entry.end(self) -> Count {
  claim result - @start() == min(@charge.quantity, unbilled(@balance))

  @start() + @line().matched()
}

// The part of the charge that's more than what's left on the order.
pub fn Entry.not_ordered(self) -> Count {
  max(@charge.quantity - max(@balance.ordered - @balance.billed, 0), 0)
}

// The part of the charge that only lacks a receipt.
pub fn Entry.not_received(self) -> Count { @line().excess() - @not_ordered() }

// The goods that have to arrive to support all of the charge that was ordered. That's more than
// `not_received` if earlier charges are waiting for theirs.
pub fn Entry.shortfall(self) -> Count {
  max(min(@balance.billed + @charge.quantity, @balance.ordered) - @balance.received, 0)
}

// Whether the charges pass, each by itself and all together, and how each one stands.
pub data Judgment { passes: Bool, entries: List<Entry> }

pub type Accounts { pub readonly balances: List<Balance> = [] }
  // Goods that are billed stay billed.
  claim every pub method {
    @balances.size >= (old @balances).size
      and every at, before in old @balances { @balances[at].billed >= before.billed }
  }

pub spec fn unbilled(balance: Balance) -> Int {
  max(min(balance.ordered, balance.received) - balance.billed, 0)
}

// How much the charges bill on one account.
pub spec fn drawn(charges: [Charge], account: Int) -> Int {
  claim result >= 0

  charges.sum(charge => if charge.account == account { charge.quantity } else { 0 })
}

// The charges' goods have been billed, and nothing else has changed.
pub spec fn is_billed(after: [Balance], before: [Balance], charges: [Charge]) -> Bool {
  after.size == before.size and every at, balance in before {
    after[at].billed == balance.billed + drawn(charges, at)
      and after[at].ordered == balance.ordered
      and after[at].received == balance.received
  }
}

pub fn Accounts.new() -> Accounts { Accounts {} }

pub fn Accounts.open(edit self, ordered: LineCount) -> Size {
  @balances.push(Balance { ordered })
  @balances.size - 1
}

pub fn Accounts.receive(edit self, account: Size, quantity: Count) {
  @balances[account].received += quantity
}

// An account that's billed beyond any possible order takes no more goods, or it could overflow.
pub fn Accounts.has_room_for(self, charge: Charge) -> Bool {
  account = charge.account else return true
  charge.quantity == 0 or @balances[account].billed <= max_count
}

// Records charges that were approved, whether or not the goods have arrived.
pub fn Accounts.bill(edit self, charges: [Charge]) {
  claim is_billed(@balances, old @balances, charges)

  for charge in charges {
    if charge.account is some(account) { @balances[account].billed += charge.quantity }
  }
}

// The entry has the charge at `index`, and its account as the charges before it would leave it.
pub spec fn is_entry_for(entry: Entry, charges: [Charge], index: Int, balances: [Balance]) -> Bool {
  0 <= index < charges.size and entry.charge == charges[index] and match entry.charge.account {
    none => entry.balance == Balance {}
    some(at) => at < balances.size
      and entry.balance.ordered == balances[at].ordered
      and entry.balance.received == balances[at].received
      and entry.balance.billed == balances[at].billed + drawn(charges[..index], at)
  }
}

// The goods that were ordered and arrived, and that nothing before the charge at `index` billed.
pub spec fn available_to(charges: [Charge], index: Int, balances: [Balance]) -> Count {
  charge = charges.get(index) else return 0
  account = charge.account else return 0
  balance = balances.get(account) else return 0
  max(unbilled(balance) - drawn(charges[..index], account), 0)
}

// The charges as they're judged.
pub spec fn lines_for(charges: [Charge], balances: [Balance]) -> [Line] {
  opaque

  claim result.size == charges.size
  claim every index, charge in charges {
    result[index].quantity == charge.quantity
      and result[index].amount == charge.amount
      and result[index].price == charge.price
      and result[index].available == available_to(charges, index, balances)
  }

  range_list(0, charges.size).map(index => Line {
    quantity: charges[index].quantity,
    amount: charges[index].amount,
    price: charges[index].price,
    available: available_to(charges, index, balances),
  })
}

// An invoice may bill one order line several times, so each charge sees those before it.
fn Accounts.entries(self, charges: [Charge]) -> List<Entry> {
  claim result.size == charges.size
  claim every index, entry in result { is_entry_for(entry, charges, index, @balances) }

  var entries = List<Entry>(), pending = Map<Size, Count>()
  for done, charge in charges {
    invariant entries.size == done
    invariant every at: Size { (pending.get(at) else 0) == drawn(charges[..done], at) }

    var balance = Balance {}
    if charge.account is some(account) {
      earlier = pending.get(account) else 0
      balance = @balances[account]
      balance.billed += earlier
      pending[account] = earlier + charge.quantity
    }

    entries.push(Entry { charge, balance })
  }

  entries
}

// Judges an invoice's charges by the goods that aren't billed yet. The invoice may still be held
// for something else, so it's for the caller to `bill` them.
pub fn Accounts.judge(self, charges: [Charge], tolerances: Tolerances) -> Judgment {
  claim result.entries.size == charges.size
  claim every index, entry in result.entries { is_entry_for(entry, charges, index, @balances) }
  claim result.passes == policy.clears(result.entries.map(entry => entry.line()), tolerances)
  claim result.entries.map(entry => entry.line()) == lines_for(charges, @balances)

  // Nothing that passes would go unrecorded.
  claim if result.passes {
    every charge in charges {
      if charge.account is none { charge.quantity == 0 and charge.amount == 0 }
    }
  }

  // A passing charge's goods were ordered, arrived and aren't billed yet, and `bill` would use them
  // up.
  claim if result.passes {
    every entry in result.entries {
      if entry.charge.account is some(at) and entry.start() < entry.end() {
        @balances[at].billed <= entry.start()
          and entry.end() <= min(@balances[at].ordered, @balances[at].received)
          and entry.end() <= @balances[at].billed + drawn(charges, at)
      }
    }
  }

  // No two charges have the same goods.
  claim every later, entry in result.entries {
    every earlier in 0..later {
      if entry.charge.account is not none and charges[earlier].account == entry.charge.account {
        result.entries[earlier].end() <= entry.start()
      }
    }
  }

  // However it's split into lines, an invoice that passes bills no more than the unbilled goods
  // that were ordered and arrived, plus the tolerance or less than a cent's worth.
  claim if result.passes {
    every at, balance in @balances {
      every price: Price {
        if is_priced(charges, at, price) {
          policy.is_covered(drawn(charges, at), unbilled(balance), price, tolerances)
        }
      }
    }
  }

  entries = @entries(charges)
  passes = is_clear(entries.map(entry => entry.line()), tolerances)
  prove every later in 0..charges.size {
    every earlier in 0..later {
      if charges[earlier].account is some(at) {
        drawn(charges[..earlier], at) + charges[earlier].quantity <= drawn(charges[..later], at)
      }
    }
  }

  if passes {
    prove every at, balance in @balances {
      every price: Price {
        if is_priced(charges, at, price) {
          policy.is_covered(drawn(charges, at), unbilled(balance), price, tolerances)
        }
      }
    } by {
      excesses_add_up(entries, charges, @balances, at, price, tolerances, charges.size)
    }
  }

  Judgment { passes, entries }
}

// All the charges on the account have this price.
pub spec fn is_priced(charges: [Charge], account: Int, price: Price) -> Bool {
  every charge in charges {
    if charge.account == account { charge.price == price }
  }
}

// If each charge's quantity passes, the sum of the first `count` on one account is covered.
proof fn excesses_add_up(
  entries: [Entry],
  charges: [Charge],
  balances: [Balance],
  at: Int,
  price: Price,
  tolerances: Tolerances,
  count: Int,
) {
  require 0 <= count <= entries.size == charges.size, 0 <= at < balances.size
  require every index, entry in entries { is_entry_for(entry, charges, index, balances) }
  require every entry in entries { policy.quantity_passes(entry.line(), tolerances) }

  claim drawn(charges[..count], at) >= 0
  claim if is_priced(charges, at, price) {
    policy.is_covered(drawn(charges[..count], at), unbilled(balances[at]), price, tolerances)
  }

  if count > 0 {
    excesses_add_up(entries, charges, balances, at, price, tolerances, count - 1)

    // Only the charge that uses up the account's goods can have an excess.
    line = entries[count - 1].line()
    policy.same_cost_is_near(line.price, min(line.quantity, line.available), line.quantity)
    earlier = drawn(charges[..count - 1], at)
    if charges[count - 1].account == at {
      prove drawn(charges[..count], at) == earlier + line.quantity
      prove line.available == max(unbilled(balances[at]) - earlier, 0)
      prove if is_priced(charges, at, price) { line.price == price }
    }
  }
}
