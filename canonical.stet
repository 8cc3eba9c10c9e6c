// Turns a list of equivalent strings into rewrite rules by Knuth-Bendix completion, so that
// equivalent texts reduce to one form, in whatever order the rules are applied.

pub module

import ./src/completion
import ./src/pairs { Pair }
import ./src/rule_set { RuleSet }

pub type Budget = completion.Budget
pub type Limit = completion.Limit

pub type Outcome = finished(Normalizer) | unfinished(Partial)

// Replaces `from` with `to`, which is shorter, or else as long and alphabetically earlier.
pub data Rule { from: Text, to: Text }

// Rules that agree wherever they overlap. Only `complete` can make one.
pub type Normalizer { set: RuleSet }

// What completion had when the budget ran out. The rules say just what the equations said, but
// their result still depends on their order, as the overlap shows.
pub data Partial { rules: List<Rule>, overlap: Overlap, limit: Limit }

// A text in which two rules, or two uses of one rule, compete for the same characters. Starting
// with `first` leads to `first_form`, and starting with `second` leads to a different form.
pub data Overlap { text: Text, first: Rule, first_form: Text, second: Rule, second_form: Text }

// Each equation is two strings that should count as equal wherever they appear in a text.
pub fn complete(equations: [(Str, Str)], budget: Budget = Budget {}) -> Outcome {
  pairs = equations.map(((a, b)) => Pair { left: a.char_list(), right: b.char_list() })
  done = completion.run(pairs, budget)
  match done.stop {
    none => :finished(Normalizer { set: done.set })
    some(stop) => :unfinished(partial_of(done.set, stop))
  }
}

// Returns the shortest text that the equations make equal to this one, and of those the earliest.
pub fn Normalizer.normalize(self, text: Str) -> Text {
  Text.from_chars(@set.reduce(text.char_list()))
}

// Whether the equations make two texts equal.
pub fn Normalizer.are_equivalent(self, a: Str, b: Str) -> Bool { @normalize(a) == @normalize(b) }

// The rules, with the simplest `from` first. They can be applied in any order, by any program.
pub fn Normalizer.rules(self) -> List<Rule> { @set.rules.map(rule_of) }

fn rule_of(pair: Pair) -> Rule {
  Rule { from: Text.from_chars(pair.left), to: Text.from_chars(pair.right) }
}

fn partial_of(set: RuleSet, stop: completion.Stop) -> Partial {
  conflict = stop.conflict
  overlap = Overlap {
    text: Text.from_chars(conflict.overlap.word(set)),
    first: rule_of(set.rules[conflict.overlap.first]),
    first_form: Text.from_chars(conflict.first_form),
    second: rule_of(set.rules[conflict.overlap.second]),
    second_form: Text.from_chars(conflict.second_form),
  }

  Partial { rules: set.rules.map(rule_of), overlap, limit: stop.limit }
}

Rule is Shown {
  fn text(self) -> Text { "\"{@from}\" -> \"{@to}\"" }
}

Overlap is Shown {
  fn text(self) -> Text {
    "\"{@text}\" becomes \"{@first_form}\" by {@first}, but \"{@second_form}\" by {@second}"
  }
}
