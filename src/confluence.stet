// Why it's enough to look at overlaps: if the rules agree on each of those, then no step ever
// changes a word's normal form. That's the critical pair lemma together with Newman's lemma, proved
// here by one induction on a word's rank. None of this is compiled.
import ./equivalence
import ./equivalence { are_equivalent, both_ways, flipped }
import ./normal_form
import ./normal_form { agree_below, first_step, normal, step_at }
import ./ordering { Order, weight }
import ./pairs { Pair }
import ./ranks
import ./ranks { rank }
import ./rewriting
import ./rewriting { Route, Step, are_rules, is_reduced, is_route, leads_to, occurs_at }
import ./words { are_aligned }

// The first rule's left side can end `end` symbols into the second's.
pub spec fn overlap_at(first: Pair, second: Pair, end: Int) -> Bool {
  1 <= end <= second.left.size and are_aligned(second.left[..end], first.left)
}

// The two rules lead to a common word from their overlap, or a third rule bridges it.
pub spec fn is_settled(rules: [Pair], first: Pair, second: Pair, end: Int) -> Bool {
  opaque

  require overlap_at(first, second, end)

  overhang = first.left[..max(first.left.size - end, 0)]
  by_first = second.left[..max(end - first.left.size, 0)] + first.right + second.left[end..]
  can_meet(rules, by_first, overhang + second.right)
    or (overhang.size > 0
      and end < second.left.size
      and has_rule_inside(rules, overhang + second.left))
}

// Unlike a Word, this needn't fit in memory, since the code doesn't always build it.
spec data Meeting { form: List<Char> }

pub spec fn can_meet(rules: [Pair], a: [Char], b: [Char]) -> Bool {
  any meeting: Meeting {
    leads_to(rules, a, meeting.form) and leads_to(rules, b, meeting.form)
  }
}

pub spec fn has_rule_inside(rules: [Pair], word: [Char]) -> Bool {
  any rule in rules {
    any at in 1..word.size - rule.left.size { occurs_at(rule.left, word, at) }
  }
}

pub spec fn is_complete(order: Order, rules: [Pair]) -> Bool {
  are_rules(order, rules) and every first in rules {
    every second in rules {
      every end in 1..second.left.size + 1 {
        if overlap_at(first, second, end) { is_settled(rules, first, second, end) }
      }
    }
  }
}

// However a word is rewritten, once no rule applies it has become its normal form.
pub proof fn any_order_ends_alike(order: Order, rules: [Pair], word: [Char], form: [Char]) {
  require is_complete(order, rules), leads_to(rules, word, form), is_reduced(rules, form)
  claim form == normal(order, rules, word)

  steps_agree(order, rules, rank(order, word) + 1)
  normal_form.kept_below(order, rules, rank(order, word) + 1, word, form)
}

pub proof fn normal_decides(order: Order, rules: [Pair], a: [Char], b: [Char]) {
  require is_complete(order, rules)
  claim (normal(order, rules, a) == normal(order, rules, b)) == are_equivalent(rules, a, b)

  if are_equivalent(rules, a, b) {
    prove every route: Route {
      if is_route(both_ways(rules), route.steps, a, b) {
        normal(order, rules, a) == normal(order, rules, b)
      }
    } by {
      kept_both_ways(order, rules, route.steps, a, b)
    }
  }

  // Each word is equivalent to its normal form, so words that share one are equivalent.
  if normal(order, rules, a) == normal(order, rules, b) {
    normal_form.leads_to_normal(order, rules, a)
    normal_form.leads_to_normal(order, rules, b)
    equivalence.rewriting_is_sound(rules, a, normal(order, rules, a))
    equivalence.rewriting_is_sound(rules, b, normal(order, rules, b))
    equivalence.is_transitive(rules, a, normal(order, rules, a), b)
  }
}

proof fn kept_both_ways(order: Order, rules: [Pair], steps: [Step], a: [Char], b: [Char]) {
  require is_complete(order, rules), is_route(both_ways(rules), steps, a, b)
  decreases steps.size
  claim normal(order, rules, a) == normal(order, rules, b)

  if steps.first() is some(step) {
    forward = if rules.has(step.pair) { step } else { Step { ..step, pair: flipped(step.pair) } }
    steps_agree(order, rules, rank(order, forward.source()) + 1)
    prove normal(order, rules, forward.source()) == normal(order, rules, forward.target())
    kept_both_ways(order, rules, steps[1..], step.target(), b)
  }
}

proof fn steps_agree(order: Order, rules: [Pair], bound: Int) {
  require is_complete(order, rules), bound >= 0
  decreases bound
  claim agree_below(order, rules, bound)

  if bound > 0 {
    steps_agree(order, rules, bound - 1)
    prove every step: Step {
      if rules.has(step.pair) and rank(order, step.source()) == bound - 1 {
        normal(order, rules, step.target()) == normal(order, rules, step.source())
      }
    } by {
      step_agrees(order, rules, step)
    }
  }
}

// The step is compared with the one that `normal` takes.
proof fn step_agrees(order: Order, rules: [Pair], step: Step) {
  require is_complete(order, rules),
    agree_below(order, rules, rank(order, step.source())),
    rules.has(step.pair)
  claim normal(order, rules, step.target()) == normal(order, rules, step.source())

  word = step.source()
  prove occurs_at(step.pair.left, word, step.before.size)
  if first_step(rules, word) is some(other) {
    if step.after.size >= other.after.size {
      fork_closes(order, rules, word, step, other)
    } else {
      fork_closes(order, rules, word, other, step)
    }
  }
}

// Two steps from one word, where all simpler words are already known to be in order.
spec fn is_fork(order: Order, rules: [Pair], word: [Char], a: Step, b: Step) -> Bool {
  agree_below(order, rules, rank(order, word))
    and rules.has(a.pair)
    and rules.has(b.pair)
    and a.source() == word
    and b.source() == word
}

proof fn fork_closes(order: Order, rules: [Pair], word: [Char], a: Step, b: Step) {
  require is_complete(order, rules), is_fork(order, rules, word, a, b), a.after.size >= b.after.size
  claim normal(order, rules, a.target()) == normal(order, rules, b.target())

  if b.after.size > 0 {
    closes_within(order, rules, word, a, b, 0, 1)
  } else if a.before.size > 0 and b.before.size > 0 {
    closes_within(order, rules, word, a, b, 1, 0)
  } else if a.before.size + a.pair.left.size <= b.before.size {
    closes_apart(order, rules, word, a, b)
  } else {
    closes_on_overlap(order, rules, word, a, b)
  }
}

// Neither step touches the first `front` symbols or the last `back`, so they fork in a shorter
// word.
proof fn closes_within(
  order: Order,
  rules: [Pair],
  word: [Char],
  a: Step,
  b: Step,
  front: Int,
  back: Int,
) {
  require is_fork(order, rules, word, a, b), front >= 0, back >= 0, front + back > 0
  require front <= min(a.before.size, b.before.size), back <= min(a.after.size, b.after.size)
  claim normal(order, rules, a.target()) == normal(order, rules, b.target())

  normal_within(order, rules, word, a, front, back)
  normal_within(order, rules, word, b, front, back)
}

proof fn normal_within(
  order: Order,
  rules: [Pair],
  word: [Char],
  step: Step,
  front: Int,
  back: Int,
) {
  require agree_below(order, rules, rank(order, word)), rules.has(step.pair), step.source() == word
  require 0 <= front <= step.before.size, 0 <= back <= step.after.size, front + back > 0

  spec end = word.size - back
  claim normal(order, rules, step.target())
    == normal(order, rules, word[..front] + normal(order, rules, word[front..end]) + word[end..])

  inner = Step {
    before: step.before[front..],
    pair: step.pair,
    after: step.after[..step.after.size - back],
  }

  form = normal(order, rules, inner.target())

  // The inner word is a part of the whole, and so is lighter.
  prove weight(order, inner.source()) < weight(order, word) by {
    prove word == word[..front] + inner.source() + word[end..]
    prove weight(order, word)
      == weight(order, word[..front]) + weight(order, inner.source()) + weight(order, word[end..])
  }

  ranks.simpler_has_lower_rank(order, inner.source(), word)
  normal_form.leads_to_normal(order, rules, inner.target())
  rewriting.leads_in_context(rules, word[..front], inner.target(), form, word[end..])
  rewriting.step_is_simpler(order, rules, step)
  normal_form.kept_below(
    order,
    rules,
    rank(order, word),
    step.target(),
    word[..front] + form + word[end..],
  )
}

// Steps that share no symbol can be taken one after the other, in either order.
proof fn closes_apart(order: Order, rules: [Pair], word: [Char], a: Step, b: Step) {
  require is_fork(order, rules, word, a, b), a.before.size + a.pair.left.size <= b.before.size
  claim normal(order, rules, a.target()) == normal(order, rules, b.target())

  middle = word[a.before.size + a.pair.left.size..b.before.size]
  b_next = Step { before: a.before + a.pair.right + middle, pair: b.pair, after: b.after }
  a_next = Step { before: a.before, pair: a.pair, after: middle + b.pair.right + b.after }
  prove b_next.source() == a.target() and a_next.source() == b.target()
  rewriting.step_is_simpler(order, rules, a)
  rewriting.step_is_simpler(order, rules, b)
}

// The two left sides share a symbol, and together make up the whole word.
proof fn closes_on_overlap(order: Order, rules: [Pair], word: [Char], a: Step, b: Step) {
  require is_complete(order, rules), is_fork(order, rules, word, a, b)
  require b.after.is_empty(), a.before.is_empty() or b.before.is_empty()
  require a.before.size + a.pair.left.size > b.before.size
  claim normal(order, rules, a.target()) == normal(order, rules, b.target())

  first = a.pair
  second = b.pair
  end = a.before.size + first.left.size - b.before.size
  prove is_settled(rules, first, second, end)

  // Either both results lead to one word, or a third step forks with each in a shorter word.
  if can_meet(rules, a.target(), b.target()) {
    rewriting.step_is_simpler(order, rules, a)
    rewriting.step_is_simpler(order, rules, b)
    prove every meeting: Meeting {
      if leads_to(rules, a.target(), meeting.form) and leads_to(rules, b.target(), meeting.form) {
        normal(order, rules, a.target()) == normal(order, rules, b.target())
      }
    } by {
      normal_form.kept_below(order, rules, rank(order, word), a.target(), meeting.form)
      normal_form.kept_below(order, rules, rank(order, word), b.target(), meeting.form)
    }
  } else {
    prove has_rule_inside(rules, word)
    prove every rule in rules {
      every at in 1..word.size - rule.left.size {
        if occurs_at(rule.left, word, at) {
          normal(order, rules, a.target()) == normal(order, rules, b.target())
        }
      }
    } by {
      closes_within(order, rules, word, a, step_at(word, rule, at), 0, 1)
      closes_within(order, rules, word, b, step_at(word, rule, at), 1, 0)
    }
  }
}
