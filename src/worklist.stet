// Simplifies rules by each other in a way that suits long cascades, where each rule that changes
// lets another change. It goes back to just the rules that a new left side can rewrite.
//
// It shares the index and `oriented` with RuleSet, but can't keep its rules in one. A RuleSet only
// grows, while here rules are taken out and changed in place.
import ./equivalence
import ./index { Index }
import ./ordering { Order, precedes }
import ./pairs { Pair, oriented, sorted_rules }
import ./ranks
import ./ranks { rank }
import ./rewriting
import ./rewriting { are_rules, is_reduced, occurs_at }
import ./slots
import ./slots { Slot, held_in }
import ./standing_for
import ./standing_for { descends_to, stand_for, total_rank }
import ./windows { Windows }
import ./words { Word }

// A rule's slot is also its number in the index.
type Worklist {
  slots: List<Slot>,
  index: Index,
  windows: Windows,
  waiting: Heap<Turn>,
  order: ProofOnly<Order>,
}
  claim @index.words.size == @slots.size
  claim every at, slot in @slots {
    if slot.rule is some(rule) {
      rule.left == @index.words[at] and precedes(@order, rule.right, rule.left)
    }
  }
  // Each move takes a new slot, so the count can't overflow.
  claim every at, slot in @slots { slot.moves <= at }
  claim every turn in @waiting.items() { turn.slot < @slots.size }

// A rule that's to be simplified again. Those that have moved least go first, so one that a cascade
// would change at each step waits until that's over.
type Turn { moves: Size, slot: Size }

fn goes_first(a: Turn, b: Turn) -> Bool { (a.moves, a.slot) < (b.moves, b.slot) }

// Returns rules that stand for these. None can rewrite another's left side, though that isn't
// proved, and a right side may still be rewritable.
pub fn run(order: Order, take rules: List<Pair>) -> List<Pair> {
  proved require are_rules(order, rules)
  claim stand_for(order, result, rules)
  claim terminates
  claim never panics

  spec given = rules
  sorted = sorted_rules(order, rules)
  var work = Worklist.new(order)
  for at, rule in sorted {
    // Each step keeps this, so the rules' sequence and the index only bear on the time taken.
    invariant stand_for(order, held_in(work.slots), sorted[..at])

    spec earlier = held_in(work.slots)
    work.add(order, rule, moves: 0)
    proof {
      standing_for.beside(order, earlier, sorted[..at], [rule])
      standing_for.is_transitive(order, held_in(work.slots), earlier + [rule], sorted[..at + 1])
    }
  }

  proof standing_for.in_any_sequence(order, sorted, given)
  while not work.waiting.is_empty() {
    invariant work.order == order and stand_for(order, held_in(work.slots), given)
    decreases (total_rank(order, held_in(work.slots)), work.waiting.size)

    work.take_turn(order)
  }

  work.slots.filter_map(slot => slot.rule)
}

fn Worklist.new(order: Order) -> Worklist {
  claim result.slots.is_empty() and result.order == order

  Worklist {
    slots: [],
    index: Index.new(),
    windows: Windows.new(),
    waiting: Heap(),
    order: proof_only(order),
  }
}

// Takes out the rule whose turn it is, unless it has moved already, and adds it again.
fn Worklist.take_turn(edit self, order: Order) {
  proved require order == @order, @waiting.size > 0
  claim @order == order and stand_for(order, held_in(@slots), held_in(old @slots))
  claim total_rank(order, held_in(@slots)) < total_rank(order, held_in(old @slots))
    or @waiting.size < old @waiting.size

  spec earlier = @slots
  turn = @waiting.pop(goes_first) else return
  rule = @slots[turn.slot].rule.take() else return

  spec others = held_in(@slots)
  proof slots.taken_out(order, earlier, @slots, turn.slot, rule)
  @add(order, rule, @slots[turn.slot].moves + 1)
  proof standing_for.is_transitive(order, held_in(@slots), others + [rule], held_in(earlier))
}

// Adds a rule between the reduced forms of this one's sides, unless those are the same. Unlike
// `RuleSet.equate`, it also wakes the earlier rules that the new one can rewrite.
fn Worklist.add(edit self, order: Order, given: Pair, moves: Size) {
  proved require order == @order, precedes(order, given.right, given.left), moves <= @slots.size
  claim @order == order and stand_for(order, held_in(@slots), held_in(old @slots) + [given])
  claim total_rank(order, held_in(@slots)) < total_rank(order, held_in(old @slots) + [given])
    or @waiting.size == old @waiting.size

  spec earlier = held_in(@slots)
  left = @reduce(given.left)
  spec between = held_in(@slots)
  right = @reduce(given.right)
  spec forms = Pair { left, right }
  spec others = held_in(@slots)
  proof equivalence.is_inherited(between, earlier, given.right, right)

  rule = oriented(order, left, right) else {
    proof standing_for.with_sides_rewritten(order, earlier, given, forms, earlier)
    return
  }

  proof {
    standing_for.with_sides_rewritten(order, earlier, given, forms, earlier + [rule])
    standing_for.beside(order, others, earlier, [rule])
    standing_for.is_transitive(order, others + [rule], earlier + [rule], earlier + [given])
  }

  // A left side that keeps its place among sorted rules is too heavy to be within an earlier one.
  if rule.left != given.left { @wake(rule.left) }
  @place(rule, moves)
}

// Gives a turn to each rule that has this word in its left side.
fn Worklist.wake(edit self, word: [Char]) {
  proved require not word.is_empty()
  claim @slots == old @slots and @order == old @order

  for slot in @windows.rules_containing(@slots, word) {
    @waiting.push(Turn { moves: @slots[slot].moves, slot }, goes_first)
  }
}

fn Worklist.place(edit self, take rule: Pair, moves: Size) {
  proved require precedes(@order, rule.right, rule.left), moves <= @slots.size
  claim held_in(@slots) == held_in(old @slots) + [old rule]
  claim @order == old @order and @waiting.size == old @waiting.size

  @index.add(rule.left)
  @slots.push(Slot { rule, moves })
}

// Rewrites a word until no rule applies. Unlike `RuleSet.reduce`, it shortens each rule that it
// uses, so it has to edit the rules. That one is also the loop that normalizes long texts, and
// keeps a gap in the word for speed. This one only sees the sides of rules, and replaces in place.
fn Worklist.reduce(edit self, take word: Word) -> Word {
  claim @order == old @order
    and @slots.size == old @slots.size
    and @waiting.size == old @waiting.size
  claim stand_for(@order, held_in(@slots), held_in(old @slots))
  claim descends_to(@order, held_in(old @slots), word, result)
  claim result == word or not is_reduced(held_in(old @slots), word)

  spec given = held_in(@slots)
  proof standing_for.is_reflexive(@order, given)

  var done: Size = 0
  while @next_match(word, done) is some((slot, start)) {
    // The rules change on the way, so the word is accounted for by those that it started with.
    invariant stand_for(@order, held_in(@slots), given)
      and descends_to(@order, given, old word, word)
    invariant (word == old word and held_in(@slots) == given) or not is_reduced(given, old word)
    decreases rank(@order, word)

    rule = @slots[slot].rule else never
    spec (current, rules) = (word, held_in(@slots))
    proof standing_for.step_descends(@order, rules, rule, current, start)
    word.replace_range(start, start + rule.left.size, rule.right)
    done = start
    @shorten(slot)
    proof {
      equivalence.is_inherited(rules, given, current, word)
      equivalence.is_transitive(given, old word, current, word)
      standing_for.is_transitive(@order, held_in(@slots), rules, given)
    }
  }

  word
}

// Rewrites a rule's right side once, if it can be. Where each rule leads to the next, every word
// that follows the chain then halves it, as in a union-find.
fn Worklist.shorten(edit self, slot: Size) {
  proved require slot < @slots.size
  claim @order == old @order
    and @slots.size == old @slots.size
    and @waiting.size == old @waiting.size
  claim stand_for(@order, held_in(@slots), held_in(old @slots))

  spec earlier = @slots
  rule = @slots[slot].rule else return
  (next, start) = @next_match(rule.right, 0) else return
  by = @slots[next].rule else never
  right = rule.right[..start] + by.right + rule.right[start + by.left.size..]
  spec (given, used) = (rule, by)
  spec shortened = Pair { left: rule.left, right }
  if edit @slots[slot].rule is some(changed) { changed.right = right }
  proof slots.shortened_in_place(@order, earlier, @slots, slot, next, start, given, used, shortened)
}

// Returns the slot and the start of the first left side that ends after word[..done]. The index
// still has the left sides of empty slots, so those are passed over. They hide no others, since
// each has another left side within it, which is found first.
fn Worklist.next_match(self, word: [Char], done: Size) -> (Size, Size)? {
  claim if result is some((slot, start)) {
    slot < @slots.size and @slots[slot].rule is some(rule) and occurs_at(rule.left, word, start)
  }

  found = try @index.next_match(word, done, number => @slots.get(number)?.rule is not none)
  rule = @slots[found.number].rule else never
  (found.number, found.end - rule.left.size)
}
