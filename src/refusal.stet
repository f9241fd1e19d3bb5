// Input that can't be matched at all. An invoice that's merely wrong is held, and not refused.

// Why a line can't be paired with a line of an order.
pub table Mismatch | message: Str {
  no_order         | "it names no order"
  unknown_order    | "there's no such order"
  other_supplier   | "the order is with another supplier"
  not_on_order     | "the item isn't on the order"
  other_line       | "the item isn't on that line of the order"
  ambiguous        | "the order has several lines for the item, so it needs an order_line"
  no_conversion    | "its unit doesn't convert to the order's"
}

pub type Cause =
  | contradiction
  | too_large
  | repeated_id
  | no_such_line
  | over_credited
  | unpaired(Mismatch)

pub table Cause.message(self) -> Str {
  :contradiction      => "it contradicts the other conversions"
  :too_large          => "a number is too large to work with exactly"
  :repeated_id        => "its id is used twice"
  :no_such_line       => "the invoice has no such line"
  :over_credited      => "it credits more than the line bills"
  :unpaired(mismatch) => mismatch.message
}

// `place` names the document, as in "receipt R1, line 2".
pub data Refusal { place: Text, cause: Cause }

pub Refusal is Shown {
  fn text(self) -> Text { "{@place}: {@cause.message()}" }
}
