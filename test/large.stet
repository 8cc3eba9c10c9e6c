// Runs large tables and texts through a built program, and checks the answers that are known.
import canonical { Budget, Normalizer, Order }
import tasks
import ./tables { Table }
import ./timing {
  expect_finished, expect_load_refused, expect_reloads, expect_rules, expect_unfinished, timed,
}

fn completed_and_reloaded(
  name: Str,
  table: Table,
  rule_count: Int,
  budget: Budget = Budget {},
  order: Order = Order.empty(),
) -> Normalizer {
  normalizer = expect_finished(timed(name, table, budget, order), rule_count)
  _ = expect_reloads(normalizer)
  normalizer
}

// Each of the 10,000 conflicts has two forms of 20,000 characters, which is 1.6 GB in all.
fn refuses_long_conflicts() {
  rules = List.filled_by(200, i => {
    (
      if i % 2 == 0 { "{letter(i)}{"x".repeat(200)}a" } else { "a{"x".repeat(200)}{letter(i)}" },
      "-".repeat(20_000),
    )
  })

  expect_load_refused("10,000 long conflicts", [('x', 100)], rules)
}

fn symbol(number: Int) -> Char { Char.of(u32(0x100 + number)) else panic("not a character") }

fn letter(number: Int) -> Text { "{symbol(number)}" }

// The ways to shuffle `count` things by swapping neighbors. That takes count^2 - 3 count + 3 rules.
fn shuffles(count: Int) -> Table {
  var table = Table()
  for i in 1..count {
    table.push((letter(i).repeat(2), ""))
    for j in 1..i {
      table.push(((letter(i) + letter(j)).repeat(if j == i - 1 { 3 } else { 2 }), ""))
    }
  }

  table
}

// Half of these end with "a" and half start with it, so they have count^2 / 4 conflicts.
fn crossed(count: Int) -> Table {
  List.filled_by(count, i => {
    (if i % 2 == 0 { letter(i) + "a" } else { "a" + letter(i) }, letter(count + i))
  })
}

fn is_stopped<T: Copy + Owned, E: Copy + Owned>(
  limits: tasks.Limits,
  work: fn() -> T fails E,
) -> Bool {
  _ = tasks.isolated(limits: limits, work) catch tasks.StopReport(_) { return true }
  false
}

fn cpu_limit_stops_slow_calls() {
  briefly = tasks.Limits { cpu: :total(200ms) }

  // These rules count a binary number down to 0, with "h" moving right and "!" borrowing leftward.
  // The last equation starts them on 60 digits, so only a limit on time can stop that.
  start = "1".repeat(60) + "h$"
  table = [("h0", "0h"), ("h1", "1h"), ("h$", "!$"), ("0!", "!1"), ("1!", "0h"), (start[..], "")]
  if not is_stopped(briefly, () => canonical.complete(table)) { panic("the countdown ended") }

  // The table is harmless, but the text has it move each of a million letters past a million more.
  sorting = completed_and_reloaded("one swap", [("ba", "ab")], 1)
  text = "b".repeat(1_000_000) + "a".repeat(1_000_000)
  if not is_stopped(briefly, () => sorting.normalize(text)) { panic("the sorting ended") }
}

fn memory_limit_stops_a_large_load() {
  side = "<" + "ab".repeat(1_000_000) + ">"
  text = `{"alphabet":"","weights":[],"rules":[["` + side + `",""]]}`
  if not is_stopped(tasks.Limits { memory: 20_000_000 }, () => canonical.load(text)) {
    panic("it was loaded in 20 MB")
  }

  roomy = tasks.Limits { memory: 1_000_000_000 }
  expect_rules(tasks.isolated(limits: roomy, () => canonical.load(text)).rules(), [(side, "")])
}

// It lists 10,000 letters backward. The first 400 weigh from 2 to 41, and the rest 2. It also makes
// "[" so heavy that "[7]" loses to "<word 7>".
fn large_order() -> Order {
  alphabet = Text.from_chars(List.filled_by(10_000, i => symbol(9999 - i)))
  weights = List.filled_by(10_000, i => (symbol(i), if i < 400 { 2 + i % 40 } else { 2 }))
  Order(alphabet, weights + [('[', 100)]) catch e { panic("{e}") }
}

fn under_an_order(whole_words: Table, spellings: Table) {
  order = large_order()
  Console.print("Under an order of 10,000 characters:")

  // These conflicts have many different weights, which mustn't each take a round of their own.
  budget = Budget { added_rules: 40_000 }
  _ = completed_and_reloaded("four batches of conflicts", crossed(400), 40_400, budget, order)
  expect_unfinished(timed("an endless completion", [("aba", "bab")], order: order), :rule_size)
  _ = completed_and_reloaded("100,000 whole words", whole_words, 100_000, order: order)

  // Sorting compares the long side with each of the others, so it mustn't weigh it each time.
  long = "(" + Text.from_chars(List.filled_by(500_000, i => symbol(i % 10_000))) + ")"
  _ = completed_and_reloaded(
    "one long side among 100,000",
    [(long, "")] + spellings,
    100_001,
    order: order,
  )

  // Every rule makes the text longer.
  normalizer = completed_and_reloaded("100,000 equations", spellings, 100_000, order: order)
  start = Clock.monotonic()
  form = normalizer.normalize("some [12345] and [7]. ".repeat(1_000_000))
  Console.print("22 MB of text that grows to 32 MB: {Clock.monotonic() - start}")
  if form != "some <word 12345> and <word 7>. ".repeat(1_000_000) {
    panic("the grown text's form is wrong")
  }

  rows = spellings.map(((a, b)) => (a[..], b[..]))
  if normalizer.mismatches(rows).size != 100_000 { panic("some rows weren't listed") }
}

fn main() {
  cpu_limit_stops_slow_calls()
  memory_limit_stops_a_large_load()

  _ = completed_and_reloaded("shuffles of 20", shuffles(20), 343, Budget { added_rules: 10_000 })
  _ = completed_and_reloaded("one long side", [("a".repeat(5000), "")], 1)
  _ = completed_and_reloaded("four batches of conflicts", crossed(400), 40_400, Budget {
    added_rules: 40_000,
  })

  expect_unfinished(timed("an endless completion", [("aba", "bab")]), :rule_size)
  expect_unfinished(timed("an endless completion with slow overlaps", [("aaaa", "ba")]), :rule_size)
  banner = "=".repeat(2000) + " title " + "=".repeat(2000)
  expect_unfinished(timed("one long side with many conflicts", [(banner, "")]), :rule_size)
  expect_unfinished(timed("25 million conflicts", crossed(10_000)), :added_rules)

  // The spaces make these match whole words. They also make each rule overlap every other.
  whole_words = List.filled_by(100_000, i => (" word{i} ", " w{i} "))
  by_word = completed_and_reloaded("100,000 whole words", whole_words, 100_000)
  if by_word.normalize(" word7 word12 sword7 ") != " w7 w12 sword7 " { panic("a word is wrong") }

  spellings = List.filled_by(100_000, i => ("<word {i}>", "[{i}]"))
  normalizer = completed_and_reloaded("100,000 equations", spellings, 100_000)
  start = Clock.monotonic()
  form = normalizer.normalize("some <word 12345> and <word 7>. ".repeat(1_000_000))
  Console.print("32 MB of text: {Clock.monotonic() - start}")
  if form != "some [12345] and [7]. ".repeat(1_000_000) { panic("the long text's form is wrong") }

  if expect_reloads(normalizer).normalize("<word 12345>") != "[12345]" {
    panic("a loaded form is wrong")
  }

  expect_load_refused("25 million conflicts", [], crossed(10_000))
  refuses_long_conflicts()
  under_an_order(whole_words, spellings)
}
