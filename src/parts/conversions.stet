// Converts between the texts that a user sees and the words that completion works on.
part of canonical

import ../overlaps { Conflict }

internal fn pairs_of(equations: [(Str, Str)]) -> List<Pair> {
  claim result.size == equations.size
  claim every at, pair in result {
    pair.left == symbols(equations[at].0) and pair.right == symbols(equations[at].1)
  }

  equations.map(((a, b)) => Pair { left: a.char_list(), right: b.char_list() })
}

fn rules_of(pairs: [Pair]) -> List<Rule> {
  claim rules_as_pairs(result) == pairs

  pairs.map(rule_of)
}

fn rule_of(pair: Pair) -> Rule {
  claim result.pair() == pair

  Rule { from: text_of(pair.left), to: text_of(pair.right) }
}

fn partial_of(order: Order, set: RuleSet, stop: completion.Stop) -> Partial {
  proved require stop.conflict.is_real(set.rules)
  claim rules_as_pairs(result.rules) == set.rules
    and result.limit == stop.limit
    and result.order == order
  claim result.overlap.is_unresolved(set.rules)
  claim result.overlap.rule_size(order)
    == max(weight(order, stop.conflict.first_form), weight(order, stop.conflict.second_form))

  overlap = overlap_of(set, stop.conflict)
  Partial { rules: rules_of(set.rules), overlap, limit: stop.limit, order }
}

fn overlap_of(set: RuleSet, conflict: Conflict) -> Overlap {
  proved require conflict.is_real(set.rules)
  claim result.is_unresolved(set.rules)
  claim symbols(result.first_form) == conflict.first_form
    and symbols(result.second_form) == conflict.second_form

  Overlap {
    text: text_of(conflict.overlap.word(set)),
    first: rule_of(set.rules[conflict.overlap.first]),
    first_form: text_of(conflict.first_form),
    second: rule_of(set.rules[conflict.overlap.second]),
    second_form: text_of(conflict.second_form),
  }
}
