// Lemmas about the receipts' shares of an order line's goods.
part of orders

// Goods within one delivery add to its receipt's share alone.
proof fn share_within(deliveries: [Delivery], receipt: Text, at: Int, from: Int, to: Int) {
  require are_in_order(deliveries), 0 <= at < deliveries.size
  require (deliveries[..at].last()?.end else 0) <= from <= to <= deliveries[at].end
  claim share_of(deliveries, receipt, to) - share_of(deliveries, receipt, from)
    == if deliveries[at].receipt == receipt { to - from } else { 0 }

  rest = deliveries[..deliveries.size - 1]
  if at < rest.size { share_within(rest, receipt, at, from, to) }
}

// A receipt's share of the first goods never shrinks, and is never more than it brought.
pub proof fn share_is_bounded(before: Ordered, after: Ordered, receipt: Text, from: Int, to: Int) {
  require after.continues(before), from <= to
  claim before.share_of(receipt, from) <= after.share_of(receipt, to) <= after.brought_by(receipt)
}
