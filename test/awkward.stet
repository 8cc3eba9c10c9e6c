// Tables that need little work, but are easy to spend minutes on.
import canonical { Budget, Normalizer }
import ./tables { Table, padded_words, passage }
import ./timing {
  expect_finished, expect_load_refused, expect_reloads, expect_rules, expect_unfinished,
  expect_unfinished_at_once, quickly, timed,
}

fn passage_beside_words() {
  words = padded_words()
  long = passage(5000)
  partial = expect_unfinished_at_once("a long passage", words + [(long, "")])
  if not words.any(((word, _)) => partial.overlap.text.strip_prefix(long) == word[1..]) {
    panic("the overlap isn't the passage and a word")
  }

  short = words + [(passage(5), "")]
  outcome = timed("a short passage", short, Budget { added_rules: 10_000 }, limits: quickly)
  normalizer = expect_finished(outcome, 10_001)
  _ = expect_reloads(normalizer)
  if normalizer.normalize("a word0007 b") != "a w0007 b" { panic("a form is wrong") }
  expect_unfinished(
    timed("one rule less", short, Budget { added_rules: 9999 }, limits: quickly),
    :added_rules,
  )
}

// Each of these overlaps each of the others, in a colon that neither leaves in place.
fn shortcodes() {
  table: Table = List.filled_by(100_000, i => (":word {i}:", "[{i}]"))
  _ = expect_unfinished_at_once("100,000 shortcodes", table)
  expect_unfinished(timed("with the default budget", table, limits: quickly), :added_rules)
  expect_load_refused("100,000 shortcodes", [], table, quickly)
}

fn expect_finished_at_once(name: Str, table: Table, rule_count: Int) -> Normalizer {
  expect_finished(timed(name, table, Budget { added_rules: 0 }, limits: quickly), rule_count)
}

// Joining the last days of two calendars joins the days before them, one at a time.
fn calendars(name: Str, days: [Text]) -> Normalizer {
  var table: Table = [("[a{days[10_000]}]", "[b{days[10_000]}]")]
  var rules: Table = days.map(day => ("[b{day}]", "[a{day}]"))
  for n in 0..10_000 {
    table.push(("[a{days[n + 1]}]-", "[a{days[n]}]"))
    table.push(("[b{days[n + 1]}]-", "[b{days[n]}]"))
    rules.push(("[a{days[n + 1]}]-", "[a{days[n]}]"))
  }

  normalizer = expect_finished_at_once(name, table, 20_001)
  _ = expect_reloads(normalizer)
  expect_rules(normalizer.rules(), rules)
  normalizer
}

fn joined_calendars() {
  in_order = calendars("two calendars", List.filled_by(10_001, day => "{day}"))
  if in_order.normalize("[b10000]---") != "[a9997]" { panic("a late day is wrong") }
  if in_order.normalize("[b0]-") != "[a0]-" { panic("the first day is wrong") }

  names = List.filled_by(10_001, day => (3001 * day % 10_001).zero_pad(5))
  shuffled = calendars("with their days shuffled", names)
  if shuffled.normalize("[b06002]--") != "[a00000]" { panic("a shuffled day is wrong") }
}

// Each old name shows that "[retired]" equals a number that's lower than the last.
fn opposed_aliases() {
  var table = Table()
  for n in 0..20_000 {
    table.push(("<old name {n.zero_pad(5)}>", "[{(19_999 - n).zero_pad(5)}]"))
    table.push(("<old name {n.zero_pad(5)}>", "[retired]"))
  }

  normalizer = expect_finished_at_once("opposed aliases", table, 40_000)
  _ = expect_reloads(normalizer)
  if normalizer.rules().any(rule => rule.to != "[00000]") { panic("a rule is wrong") }
  if normalizer.normalize("<old name 12345> [retired] [19999]") != "[00000] [00000] [00000]" {
    panic("an alias is wrong")
  }
}

fn main() {
  passage_beside_words()
  shortcodes()
  joined_calendars()
  opposed_aliases()
}
