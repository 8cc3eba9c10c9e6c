// Simplifies rules by each other in a way that suits long cascades, where each rule that changes
// lets another change. It goes back to just the rules that a new left side can rewrite.
import ./equivalence
import ./index { Index }
import ./ordering { Order, precedes }
import ./pairs { Pair, oriented, sorted_rules }
import ./ranks
import ./ranks { rank }
import ./rewriting
import ./rewriting { are_rules, is_reduced, occurs_at }
import ./standing_for
import ./standing_for { descends_to, stand_for, total_rank }
import ./windows { Windows }
import ./words { Word }

// A rule's slot is also its number in the index. A rule that changes moves to a new slot, and
// `moves` has the number of times that it has done so.
type Worklist {
  slots: List<Pair?>,
  moves: List<Size>,
  index: Index,
  windows: Windows,
  waiting: Heap<Turn>,
  order: ProofOnly<Order>,
}
  claim @index.words.size == @slots.size and @moves.size == @slots.size
  claim every slot, held in @slots {
    if held is some(rule) {
      rule.left == @index.words[slot] and precedes(@order, rule.right, rule.left)
    }
  }
  claim every slot, count in @moves { count <= slot }
  claim every turn in @waiting.items() { turn.slot < @slots.size }

// A rule that's to be simplified again. Those that have moved least go first, so one that a cascade
// would change at each step waits until that's over.
type Turn { moves: Size, slot: Size }

fn goes_first(a: Turn, b: Turn) -> Bool { (a.moves, a.slot) < (b.moves, b.slot) }

// Returns rules that stand for these. None can rewrite another's left side, though that isn't
// proved, and a right side may still be rewritable.
pub fn run(order: Order, take rules: List<Pair>) -> List<Pair> {
  proved require are_rules(order, rules)
  claim stand_for(order, result, rules)
  claim terminates
  claim never panics

  spec given = rules
  sorted = sorted_rules(order, rules)
  var work = Worklist.new(order)
  for at, rule in sorted {
    // Each step keeps this, so the rules' sequence and the index only bear on the time taken.
    invariant stand_for(order, held_in(work.slots), sorted[..at])

    spec earlier = held_in(work.slots)
    work.add(order, rule, 0)
    proof {
      standing_for.beside(order, earlier, sorted[..at], [rule])
      standing_for.is_transitive(order, held_in(work.slots), earlier + [rule], sorted[..at + 1])
    }
  }

  proof standing_for.in_any_sequence(order, sorted, given)
  while not work.waiting.is_empty() {
    invariant work.order == order and stand_for(order, held_in(work.slots), given)
    decreases (total_rank(order, held_in(work.slots)), work.waiting.size)

    work.take_turn(order)
  }

  work.slots.filter_map(held => held)
}

fn Worklist.new(order: Order) -> Worklist {
  claim result.slots.is_empty() and result.order == order

  Worklist {
    slots: [],
    moves: [],
    index: Index.new(),
    windows: Windows.new(),
    waiting: Heap(),
    order: proof_only(order),
  }
}

// Takes out the rule whose turn it is, unless it has moved already, and adds it again.
fn Worklist.take_turn(edit self, order: Order) {
  proved require order == @order, @waiting.size > 0
  claim @order == order and stand_for(order, held_in(@slots), held_in(old @slots))
  claim total_rank(order, held_in(@slots)) < total_rank(order, held_in(old @slots))
    or @waiting.size < old @waiting.size

  spec earlier = @slots
  proof standing_for.in_any_sequence(order, held_in(earlier), held_in(earlier))
  turn = @waiting.pop(goes_first) else return
  rule = @slots[turn.slot].take() else return

  spec others = held_in(@slots)
  proof taken_out(order, earlier, @slots, turn.slot, rule)
  @add(order, rule, @moves[turn.slot] + 1)
  proof standing_for.is_transitive(order, held_in(@slots), others + [rule], held_in(earlier))
}

// Adds a rule between the reduced forms of this one's sides, unless those are the same.
fn Worklist.add(edit self, order: Order, given: Pair, moves: Size) {
  proved require order == @order, precedes(order, given.right, given.left), moves <= @slots.size
  claim @order == order and stand_for(order, held_in(@slots), held_in(old @slots) + [given])
  claim total_rank(order, held_in(@slots)) < total_rank(order, held_in(old @slots) + [given])
    or @waiting.size == old @waiting.size

  spec earlier = held_in(@slots)
  left = @reduce(given.left)
  spec between = held_in(@slots)
  right = @reduce(given.right)
  spec forms = Pair { left, right }
  spec others = held_in(@slots)
  proof equivalence.is_inherited(between, earlier, given.right, right)

  rule = oriented(order, left, right) else {
    proof standing_for.with_sides_rewritten(order, earlier, given, forms, earlier)
    return
  }

  proof {
    standing_for.with_sides_rewritten(order, earlier, given, forms, earlier + [rule])
    standing_for.beside(order, others, earlier, [rule])
    standing_for.is_transitive(order, others + [rule], earlier + [rule], earlier + [given])
  }

  // A left side that keeps its place among sorted rules is too heavy to be within an earlier one.
  if rule.left != given.left { @wake(rule.left) }
  @place(rule, moves)
}

// Gives a turn to each rule that has this word in its left side.
fn Worklist.wake(edit self, word: [Char]) {
  proved require not word.is_empty()
  claim @slots == old @slots and @order == old @order

  for slot in @windows.rules_containing(@slots, word) {
    @waiting.push(Turn { moves: @moves[slot], slot }, goes_first)
  }
}

fn Worklist.place(edit self, take rule: Pair, moves: Size) {
  proved require precedes(@order, rule.right, rule.left), moves <= @slots.size
  claim held_in(@slots) == held_in(old @slots) + [old rule]
  claim @order == old @order and @waiting.size == old @waiting.size

  @index.add(rule.left)
  @slots.push(rule)
  @moves.push(moves)
}

// Rewrites a word until no rule applies.
fn Worklist.reduce(edit self, take word: Word) -> Word {
  claim @order == old @order
    and @slots.size == old @slots.size
    and @waiting.size == old @waiting.size
  claim stand_for(@order, held_in(@slots), held_in(old @slots))
  claim descends_to(@order, held_in(old @slots), word, result)
  claim result == word or not is_reduced(held_in(old @slots), word)

  spec given = held_in(@slots)
  proof standing_for.in_any_sequence(@order, given, given)

  var done: Size = 0
  while @next_match(word, done) is some((slot, start)) {
    // The rules change on the way, so the word is accounted for by those that it started with.
    invariant stand_for(@order, held_in(@slots), given)
      and descends_to(@order, given, old word, word)
    invariant (word == old word and held_in(@slots) == given) or not is_reduced(given, old word)
    decreases rank(@order, word)

    rule = @slots[slot] else never
    spec (current, rules) = (word, held_in(@slots))
    proof standing_for.step_descends(@order, rules, rule, current, start)
    word.replace_range(start, start + rule.left.size, rule.right)
    done = start
    @shorten(slot)
    proof {
      equivalence.is_inherited(rules, given, current, word)
      equivalence.is_transitive(given, old word, current, word)
      standing_for.is_transitive(@order, held_in(@slots), rules, given)
    }
  }

  word
}

// Rewrites a rule's right side once, if it can be. Where each rule leads to the next, every word
// that follows the chain then halves it, as in a union-find.
fn Worklist.shorten(edit self, slot: Size) {
  proved require slot < @slots.size
  claim @order == old @order
    and @slots.size == old @slots.size
    and @waiting.size == old @waiting.size
  claim stand_for(@order, held_in(@slots), held_in(old @slots))

  spec earlier = @slots
  rule = @slots[slot] else return
  (next, start) = @next_match(rule.right, 0) else return
  by = @slots[next] else never
  right = rule.right[..start] + by.right + rule.right[start + by.left.size..]
  spec (given, used) = (rule, by)
  spec shortened = Pair { left: rule.left, right }
  if edit @slots[slot] is some(changed) { changed.right = right }
  proof shortened_in_place(@order, earlier, @slots, slot, next, start, given, used, shortened)
}

// Returns the slot and the start of the first left side that ends after word[..done]. The index
// still has the left sides of empty slots, but those hide no others: each has another left side
// within it, which is found first.
fn Worklist.next_match(self, word: [Char], done: Size) -> (Size, Size)? {
  claim if result is some((slot, start)) {
    slot < @slots.size and @slots[slot] is some(rule) and occurs_at(rule.left, word, start)
  }

  for end in done + 1..word.size + 1 {
    if @index.find_ending(word[..end]) is some(slot) and @slots[slot] is some(rule) {
      return (slot, end - rule.left.size)
    }
  }

  none
}

spec fn held_in(slots: [Pair?]) -> [Pair] { slots.filter_map(held => held) }

spec fn hold_rules(order: Order, slots: [Pair?]) -> Bool {
  every held in slots {
    if held is some(rule) { precedes(order, rule.right, rule.left) }
  }
}

// A rule may as well be at the end as in its slot.
proof fn taken_out(order: Order, slots: [Pair?], others: [Pair?], slot: Int, rule: Pair) {
  require hold_rules(order, slots), 0 <= slot < slots.size, slots[slot] == rule
  require others == slots[..slot] + [none] + slots[slot + 1..]
  claim stand_for(order, held_in(others) + [rule], held_in(slots))
  claim stand_for(order, held_in(slots), held_in(others) + [rule])

  (before, after) = (held_in(slots[..slot]), held_in(slots[slot + 1..]))
  prove held_in(slots) == before + [rule] + after
  prove held_in(others) == before + after
  standing_for.in_any_sequence(order, before + after + [rule], before + [rule] + after)
  standing_for.in_any_sequence(order, before + [rule] + after, before + after + [rule])
}

proof fn shortened_in_place(
  order: Order,
  slots: [Pair?],
  changed: [Pair?],
  slot: Int,
  next: Int,
  start: Int,
  rule: Pair,
  by: Pair,
  shortened: Pair,
) {
  require hold_rules(order, slots), 0 <= slot < slots.size, slots[slot] == rule
  require 0 <= next < slots.size, slots[next] == by, occurs_at(by.left, rule.right, start)
  require shortened.left == rule.left,
    shortened.right == rule.right[..start] + by.right + rule.right[start + by.left.size..]
  require changed == slots[..slot] + [some(shortened)] + slots[slot + 1..]
  claim precedes(order, shortened.right, shortened.left)
  claim stand_for(order, held_in(changed), held_in(slots))

  emptied = slots[..slot] + [none] + slots[slot + 1..]
  others = held_in(emptied)

  // A rule's left side is too heavy to be within its own right.
  prove next != slot by {
    ranks.rank_decides(order, rule.right, rule.left)
    prove rule.right == rule.right[..start] + by.left + rule.right[start + by.left.size..]
  }

  standing_for.step_descends(order, others, by, rule.right, start)
  ranks.rank_decides(order, shortened.right, rule.left)
  equivalence.is_reflexive(others, rule.left)
  standing_for.with_sides_rewritten(order, others, rule, shortened, others + [shortened])
  taken_out(order, slots, emptied, slot, rule)
  taken_out(order, changed, emptied, slot, shortened)
  standing_for.is_transitive(order, others + [shortened], others + [rule], held_in(slots))
}
