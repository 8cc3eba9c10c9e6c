// Examples of equations that take many steps to simplify by each other, none of which is charged to
// the budget. They use only what a user can see.
import canonical { Budget, Order }
import ./outcomes { finished, listed, unfinished }

const no_rules: Budget = Budget { added_rules: 0 }

test "two runs of one letter come down to their greatest common length" {
  runs: List<(Text, Text)> = [("a".repeat(89), ""), ("a".repeat(55), "")]
  normalizer = finished(borrowed(runs), budget: Budget { added_rules: 0, rule_size: 0 })
  expect listed(normalizer.rules()) == ["a→"]
  expect normalizer.normalize("banana") == "bnn"
}

fn borrowed(equations: [(Text, Text)]) -> List<(Str, Str)> {
  equations.map(((a, b)) => (a[..], b[..]))
}

// Each calendar says which day comes before which, and one equation joins their last days.
fn calendars() -> List<(Text, Text)> {
  List.filled_by(9, n => ("[a{n + 1}]-", "[a{n}]"))
    + List.filled_by(9, n => ("[b{n + 1}]-", "[b{n}]"))
    + [("[a9]", "[b9]")]
}

test "joining the last days of two calendars joins all their days" {
  normalizer = finished(borrowed(calendars()), Order("b"), no_rules)
  expect listed(normalizer.rules())
    == List.filled_by(10, n => "[a{n}]→[b{n}]") + List.filled_by(9, n => "[b{n + 1}]-→[b{n}]")
  expect normalizer.normalize("[a9]---") == "[b6]"
  expect normalizer.normalize("[a0]-") == "[b0]-"
}

test "beside two calendars, only a real conflict needs the budget, however they're listed" {
  equations = calendars() + [("pq", "x"), ("qr", "y")]
  partial = unfinished(borrowed(equations), no_rules)
  expect partial.limit == :added_rules and partial.rules.size == 21
  expect "{partial.overlap}" == `"pqr" becomes "xr" by "pq" -> "x", but "py" by "qr" -> "y"`

  turned = equations.reversed().map(((a, b)) => (b, a))
  expect unfinished(borrowed(turned + turned), no_rules) == partial

  normalizer = finished(borrowed(equations), budget: Budget { added_rules: 1 })
  expect normalizer.rules().size == 22
  expect normalizer.normalize("pqr [b9]--") == "py [a7]"
}
