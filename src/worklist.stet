// Simplifies rules by each other in a way that suits long cascades, where each rule that changes
// lets another change. It goes back to just the rules that a new left side can rewrite.
import ./index { Index }
import ./ordering { Order }
import ./pairs { Pair, oriented, sorted_rules }
import ./windows { Windows }
import ./words { Word }

// A rule's slot is also its number in the index. A rule that changes moves to a new slot, and
// `moves` has the number of times that it has done so.
type Worklist {
  slots: List<Pair?>,
  moves: List<Size>,
  index: Index,
  windows: Windows,
  waiting: Heap<Turn>,
}

// A rule that's to be simplified again. Those that have moved least go first, so one that a cascade
// would change at each step waits until that's over.
type Turn { moves: Size, slot: Size }

fn goes_first(a: Turn, b: Turn) -> Bool { (a.moves, a.slot) < (b.moves, b.slot) }

// Returns rules that say the same, in which none can rewrite another's left side.
pub fn simplified(order: Order, take rules: List<Pair>) -> List<Pair> {
  var work = Worklist.new()
  for rule in sorted_rules(order, rules) { work.add(order, rule, 0) }
  while work.waiting.pop(goes_first) is some(turn) {
    rule = work.slots[turn.slot].take() else continue
    work.add(order, rule, turn.moves + 1)
  }

  work.slots.filter_map(slot => slot)
}

fn Worklist.new() -> Worklist {
  Worklist { slots: [], moves: [], index: Index.new(), windows: Windows.new(), waiting: Heap() }
}

// Adds a rule between the reduced forms of this one's sides, unless those are the same.
fn Worklist.add(edit self, order: Order, given: Pair, moves: Size) {
  left = @reduce(given.left)
  right = @reduce(given.right)
  rule = oriented(order, left, right) else return

  // A left side that keeps its place among sorted rules is too heavy to be within an earlier one.
  if rule.left != given.left {
    for slot in @windows.rules_containing(@slots, rule.left) {
      @waiting.push(Turn { moves: @moves[slot], slot }, goes_first)
    }
  }

  @index.add(rule.left, 0)
  @slots.push(rule)
  @moves.push(moves)
}

// Rewrites a word until no rule applies.
fn Worklist.reduce(edit self, take word: Word) -> Word {
  var done: Size = 0
  while @next_match(word, done) is some((slot, start)) {
    rule = @slots[slot] else panic("the rule was just found")
    word.replace_range(start, start + rule.left.size, rule.right)
    done = start
    @shorten(slot)
  }

  word
}

// Rewrites a rule's right side once, if it can be. Where each rule leads to the next, every word
// that follows the chain then halves it, as in a union-find.
fn Worklist.shorten(edit self, slot: Size) {
  rule = @slots[slot] else return
  (next, start) = @next_match(rule.right, 0) else return
  by = @slots[next] else panic("the rule was just found")
  right = rule.right[..start] + by.right + rule.right[start + by.left.size..]
  if edit @slots[slot] is some(changed) { changed.right = right }
}

// Returns the slot and the start of the first left side that ends after word[..done]. The index
// still has the left sides of empty slots, but those hide no others: each has another left side
// within it, which is found first.
fn Worklist.next_match(self, word: [Char], done: Size) -> (Size, Size)? {
  for end in done + 1..word.size + 1 {
    if @index.find_ending(word[..end]) is some(slot) and @slots[slot] is some(rule) {
      return (slot, end - rule.left.size)
    }
  }

  none
}
