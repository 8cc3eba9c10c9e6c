// The places where the worklist keeps its rules, and the proofs about changing them.
import ./equivalence
import ./ordering { Order, precedes }
import ./pairs { Pair }
import ./ranks
import ./rewriting { occurs_at }
import ./standing_for
import ./standing_for { stand_for }

// A rule whose left side changes moves to a new slot, and leaves this one empty. `moves` is how
// many times it had done so before it came here.
pub data Slot { rule: Pair?, moves: Size = 0 }

pub spec fn held_in(slots: [Slot]) -> [Pair] { slots.filter_map(slot => slot.rule) }

pub spec fn hold_rules(order: Order, slots: [Slot]) -> Bool {
  every slot in slots {
    if slot.rule is some(rule) { precedes(order, rule.right, rule.left) }
  }
}

pub spec fn with_rule(slots: [Slot], slot: Int, rule: Pair?) -> [Slot] {
  require 0 <= slot < slots.size

  slots[..slot] + [Slot { rule, moves: slots[slot].moves }] + slots[slot + 1..]
}

// A rule may as well be at the end as in its slot.
pub proof fn taken_out(order: Order, slots: [Slot], others: [Slot], slot: Int, rule: Pair) {
  require hold_rules(order, slots), 0 <= slot < slots.size, slots[slot].rule == rule
  require others == with_rule(slots, slot, none)
  claim stand_for(order, held_in(others) + [rule], held_in(slots))
  claim stand_for(order, held_in(slots), held_in(others) + [rule])

  (before, after) = (held_in(slots[..slot]), held_in(slots[slot + 1..]))
  prove held_in(slots) == before + [rule] + after
  standing_for.in_any_sequence(order, before + after + [rule], before + [rule] + after)
  standing_for.in_any_sequence(order, before + [rule] + after, before + after + [rule])
}

// A rule's right side may be rewritten by another rule where it stands.
pub proof fn shortened_in_place(
  order: Order,
  slots: [Slot],
  changed: [Slot],
  slot: Int,
  next: Int,
  start: Int,
  rule: Pair,
  by: Pair,
  shortened: Pair,
) {
  require hold_rules(order, slots), 0 <= slot < slots.size, slots[slot].rule == rule
  require 0 <= next < slots.size, slots[next].rule == by, occurs_at(by.left, rule.right, start)
  require shortened.left == rule.left,
    shortened.right == rule.right[..start] + by.right + rule.right[start + by.left.size..]
  require changed == with_rule(slots, slot, shortened)
  claim precedes(order, shortened.right, shortened.left)
  claim stand_for(order, held_in(changed), held_in(slots))

  emptied = with_rule(slots, slot, none)
  others = held_in(emptied)

  // A rule's left side is too heavy to be within its own right.
  prove next != slot by {
    ranks.rank_decides(order, rule.right, rule.left)
    prove rule.right == rule.right[..start] + by.left + rule.right[start + by.left.size..]
  }

  standing_for.step_descends(order, others, by, rule.right, start)
  ranks.rank_decides(order, shortened.right, rule.left)
  equivalence.is_reflexive(others, rule.left)
  standing_for.with_sides_rewritten(order, others, rule, shortened, others + [shortened])
  taken_out(order, slots, emptied, slot, rule)
  taken_out(order, changed, emptied, slot, shortened)
  standing_for.is_transitive(order, others + [shortened], others + [rule], held_in(slots))
}
