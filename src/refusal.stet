// Input that can't be matched at all. An invoice that's merely wrong is held, and not refused.

pub table Cause | message: Str {
  contradiction | "it contradicts the other conversions"
  too_large     | "a number is too large to work with exactly"
}

// `place` names the document, as in "receipt R1, line 2".
pub data Refusal { place: Text, cause: Cause }

pub Refusal is Shown {
  fn text(self) -> Text { "{@place}: {@cause.message}" }
}
