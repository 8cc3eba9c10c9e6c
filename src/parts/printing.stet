// How rules, overlaps, mismatches and refusals are printed.
part of canonical

Rule is Shown {
  fn text(self) -> Text { "{quoted(@from)} -> {quoted(@to)}" }
}

Overlap is Shown {
  fn text(self) -> Text {
    "{quoted(@text)} becomes {quoted(@first_form)} by {@first}, "
      + "but {quoted(@second_form)} by {@second}"
  }
}

Mismatch is Shown {
  fn text(self) -> Text {
    "row {@position}: {quoted(@from)} becomes {quoted(@form)}, not {quoted(@to)}"
  }
}

LoadError is Shown {
  fn text(self) -> Text {
    match self {
      :malformed(e) => "the text isn't a saved normalizer: {e.public_message()}"
      :bad_order(e) => "in the order, {e}"
      :not_simpler(rule) => "the rule {rule} doesn't make a text simpler"
      :rewritable(rule, by) => "a side of the rule {rule} can be rewritten by {by}"
      :unresolved(overlap) => "the rules disagree: {overlap}"
    }
  }
}

// Cleanup tables are often about quotes and line breaks, so those have to be escaped to be seen.
fn quoted(text: Text) -> Text { json.encode(text) }
