// A program that uses the package. It completes one cleanup table, and shows what's left of another
// that can't be completed.
import canonical { Budget }

fn show(equations: [(Str, Str)], text: Str, budget: Budget = Budget {}) {
  match canonical.complete(equations, budget) {
    :finished(normalizer) => {
      for rule in normalizer.rules() { Console.print("{rule}") }
      Console.print("So \"{text}\" is \"{normalizer.normalize(text)}\".")
    }
    :unfinished(partial) => {
      Console.print("The limit on {partial.limit} was reached with {partial.rules.size} rules.")
      Console.print("{partial.overlap}")
    }
  }
}

fn main() {
  // In "-->", each replacement would spoil the other, so completion adds rules to reconcile them.
  show([("--", "–"), ("->", "→")], "a --> b")

  // These would need a rule for "bab", one for "baaba", one for "baaaba", and so on forever.
  show([("aba", "bab")], "baaba", Budget { added_rules: 2 })
}
