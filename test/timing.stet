// Completes and loads tables under limits on time and memory, for the scripts in this folder.
import canonical { Budget, Limit, LoadError, Normalizer, Order, Outcome, Partial, Rule }
import json
import tasks
import ./tables { Table }

// No table here should need a tenth of this.
const cpu_limit = 20s

// What's allowed for a table that's awkward, but needs little work.
pub const quickly: tasks.Limits = tasks.Limits { cpu: :total(10s), memory: 500_000_000 }

pub fn timed(
  name: Str,
  table: Table,
  budget: Budget = Budget {},
  order: Order = Order.empty(),
  limits: tasks.Limits = tasks.Limits { cpu: :total(cpu_limit) },
) -> Outcome {
  start = Clock.monotonic()
  outcome = tasks.isolated(
    limits: limits,
    () => canonical.complete(table.map(((a, b)) => (a[..], b[..])), budget, order),
  ) catch tasks.StopReport(_) {
    Log.line("{name}: stopped after {Clock.monotonic() - start}")
    panic("completion was stopped")
  }

  Console.print("{name}: {Clock.monotonic() - start}")
  outcome
}

pub fn expect_finished(outcome: Outcome, rule_count: Int) -> Normalizer {
  :finished(normalizer) = outcome else panic("completion didn't finish")
  if normalizer.rules().size != rule_count { panic("it has {normalizer.rules().size} rules") }
  normalizer
}

// Saves the normalizer, and expects to load the same order and rules, which it returns.
pub fn expect_reloads(normalizer: Normalizer) -> Normalizer {
  start = Clock.monotonic()
  loaded = tasks.isolated(
    limits: tasks.Limits { cpu: :total(5s) },
    () => canonical.load(normalizer.save()),
  ) catch _ {
    panic("loading was refused or stopped")
  }

  Console.print("  saved and loaded: {Clock.monotonic() - start}")
  if loaded.rules() != normalizer.rules() { panic("the loaded rules differ") }
  if loaded.order != normalizer.order { panic("the loaded order differs") }
  loaded
}

// Loads rules that were never completed, and expects to be shown where they disagree.
pub fn expect_load_refused(
  name: Str,
  weights: [(Char, Int)],
  rules: Table,
  limits: tasks.Limits = tasks.Limits { cpu: :total(cpu_limit), memory: 200_000_000 },
) {
  text = json.object().put("alphabet", "").put("weights", copy weights).put("rules", rules).finish()
  start = Clock.monotonic()
  _ = tasks.isolated(limits: limits, () => canonical.load(text)) catch LoadError.unresolved(_) {
    Console.print("refusing {name}: {Clock.monotonic() - start}")
    return
  }

  panic("the rules were loaded")
}

pub fn expect_unfinished(outcome: Outcome, limit: Limit) {
  :unfinished(partial) = outcome else panic("completion finished")
  if partial.limit != limit { panic("it was stopped by {partial.limit}") }
}

// Expects a budget of 0 to run out, with the table's own equations as the rules.
pub fn expect_unfinished_at_once(name: Str, table: Table) -> Partial {
  outcome = timed(name, table, Budget { added_rules: 0 }, limits: quickly)
  :unfinished(partial) = outcome else panic("completion finished")
  if partial.limit != :added_rules { panic("it was stopped by {partial.limit}") }
  expect_rules(partial.rules, table)
  partial
}

pub fn expect_rules(rules: [Rule], expected: Table) {
  if rules.map(rule => (rule.from, rule.to)).sorted() != expected.sorted() {
    panic("the rules differ")
  }
}
