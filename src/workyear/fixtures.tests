// Helpers that the library's tests share.
import time { Date }
import ./span { Span }

pub fn date(text: Str) -> Date { Date.read(text) else panic("a test's date is valid") }

pub fn dates(first: Str, last: Str) -> Span {
  Span.between(date(first), date(last)) else panic("a test's dates are in order")
}
