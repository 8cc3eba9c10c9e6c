// Checks that loading a hard table takes at most a quarter as long as completing it. It compares
// times, so run it on a quiet machine: `stet build slow/hard_table.stet -o tmp/hard && tmp/hard`.
import canonical { Budget }

fn main() {
  (sevenfold, eightfold) = ("ab".repeat(7), "ababb".repeat(8))
  equations = [("aa", ""), ("bbb", ""), (sevenfold[..], ""), (eightfold[..], "")]
  start = Clock.monotonic()
  outcome = canonical.complete(equations, Budget { added_rules: 100_000, rule_size: 200 })
  completing = Clock.monotonic() - start
  :finished(normalizer) = outcome else panic("completion didn't finish")
  if normalizer.rules().size != 602 { panic("it has {normalizer.rules().size} rules") }

  text = normalizer.save()
  saved_at = Clock.monotonic()
  loaded = canonical.load(text)
  loading = Clock.monotonic() - saved_at
  Console.print("completing: {completing}, loading: {loading}")
  if loading > completing / 4 { panic("loading is too slow") }
  if loaded.rules() != normalizer.rules() { panic("the loaded rules differ") }
  if loaded.normalize("ab".repeat(8)) != "ab" { panic("a loaded form is wrong") }
}
