// Input that can't be matched at all. An invoice that's merely wrong is held, and not refused.
import ./numbers { Amount }

// Why a line can't be paired with a line of an order, or freight with an order.
pub table Mismatch | message: Str {
  no_order         | "it names no order"
  unknown_order    | "there's no such order"
  other_supplier   | "the order is with another supplier"
  not_on_order     | "the item isn't on the order"
  other_line       | "the item isn't on that line of the order"
  ambiguous        | "the order has several lines for the item, so it needs an order_line"
  no_conversion    | "its unit doesn't convert to the order's"
}

// What a line's credit notes refund for the goods that they take off it, and what those cost at the
// order's price.
pub data Refund { amount: Amount, cost: Amount }

pub type Cause =
  | contradiction
  | too_large
  | repeated_id
  | no_such_line
  | over_credited
  | too_much_freight
  | too_much_tax
  | unpaired(Mismatch)
  | unrefunded(Refund)

pub table Cause.message(self) -> Text {
  :contradiction      => "it contradicts the other conversions"
  :too_large          => "a number is too large to work with exactly"
  :repeated_id        => "its id is used twice"
  :no_such_line       => "the invoice has no such line"
  :over_credited      => "it credits more than the line bills"
  :too_much_freight   => "it credits more freight than the invoice bills"
  :too_much_tax       => "it credits more tax than the invoice bills"
  :unpaired(mismatch) => mismatch.message
  :unrefunded(refund) => "its credit notes take back goods that cost {refund.cost}, "
    + "but refund only {refund.amount} for them"
}

// `place` names the document, as in "receipt R1, line 2".
pub data Refusal { place: Text, cause: Cause }

pub Refusal is Shown {
  fn text(self) -> Text { "{@place}: {@cause.message()}" }
}
