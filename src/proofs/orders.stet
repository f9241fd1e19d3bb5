// Lemmas about the receipts' shares of an order line's goods.
part of orders

proof fn share_is_full(deliveries: [Delivery], receipt: Text, one: Int, other: Int) {
  require every delivery in deliveries { delivery.end <= min(one, other) }
  claim share_of(deliveries, receipt, one) == share_of(deliveries, receipt, other)
}

// Goods within one delivery add to its receipt's share alone.
proof fn share_within(deliveries: [Delivery], receipt: Text, at: Int, from: Int, to: Int) {
  require are_in_order(deliveries), 0 <= at < deliveries.size
  require (deliveries[..at].last()?.end else 0) <= from <= to <= deliveries[at].end
  claim share_of(deliveries, receipt, to) - share_of(deliveries, receipt, from)
    == if deliveries[at].receipt == receipt { to - from } else { 0 }

  rest = deliveries[..deliveries.size - 1]
  if at == rest.size {
    share_is_full(rest, receipt, from, to)
  } else {
    share_within(rest, receipt, at, from, to)
  }
}

proof fn share_grows(before: [Delivery], after: [Delivery], receipt: Text, from: Int, to: Int) {
  require before.is_prefix_of(after), from <= to
  claim share_of(before, receipt, from) <= share_of(after, receipt, to)

  if after.size > 0 {
    share_grows(
      before[..min(before.size, after.size - 1)],
      after[..after.size - 1],
      receipt,
      from,
      to,
    )
  }
}

// A receipt's share of the first goods never shrinks, and is never more than it brought.
pub proof fn share_is_bounded(before: Ordered, after: Ordered, receipt: Text, from: Int, to: Int) {
  require after.continues(before), from <= to
  claim before.share_of(receipt, from) <= after.share_of(receipt, to) <= after.brought_by(receipt)

  share_grows(before.deliveries, after.deliveries, receipt, from, to)
  if to <= after.received() {
    share_grows(after.deliveries, after.deliveries, receipt, to, after.received())
  } else {
    share_is_full(after.deliveries, receipt, to, after.received())
  }
}
