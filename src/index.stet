// Finds words by how they end. It's a trie that spells each word backward, so a search takes one
// step for each symbol that matches, however many words there are.
import ./rewriting { occurs_at }
import ./words { are_aligned, ends_with }

// A node stands for the ending that leads to it. It lists the words that are just that ending, and
// those that have more in front of it. Such a word is in `in_margin` if the ending is within its
// margin, and otherwise in `longer`. If an edge leads to the very next node, `to_next` is its
// symbol.
type Node {
  whole: List<Size> = [],
  longer: List<Size> = [],
  in_margin: List<Size> = [],
  to_next: Char? = none,
}

type Edges = Map<(Size, Char), Size>

// Words are numbered from 0, in the order they were added, and `lengths` has the length of each. A
// word's margin is a number of its last symbols, and a search can leave out the words that only
// match within theirs. While the index `is_sorted`, each node lists its shortest words first, so a
// search can also leave out long ones without looking at them.
pub type Index {
  nodes: List<Node>,
  edges: Edges,
  lengths: List<Size>,
  longest: Size,
  pub readonly is_sorted: Bool,
  pub readonly words: ProofOnly<List<List<Char>>>,
  pub readonly margins: ProofOnly<List<Size>>,
  endings: ProofOnly<List<List<Char>>>,
}
  claim @margins.size == @words.size and @lengths.size == @words.size
  claim spells(@nodes.size, @edges, @endings)
  claim lists_rightly(@nodes, @endings, @words, @margins)
  claim are_shortcuts_right(@nodes, @edges)
  claim every number in 0..@words.size { @nodes[root].lists(number) }
  claim every at, node in @nodes {
    every number in node.longer + node.in_margin {
      goes_on(@nodes, @edges, @endings, at, @words[number], number)
    }
  }

// The node for the empty ending.
const root: Size = 0

pub fn Index.new() -> Index {
  claim result.words.is_empty()

  Index {
    nodes: [Node {}],
    edges: Map(),
    lengths: [],
    longest: 0,
    is_sorted: true,
    words: proof_only([]),
    margins: proof_only([]),
    endings: proof_only([[]]),
  }
}

// A word that isn't given a margin has none, so no search leaves it out for that.
pub fn Index.add(edit self, word: [Char], margin: Size = 0) {
  claim @words == old @words + [word] and @margins == old @margins + [margin]

  @words = proof_only(@words + [word])
  @margins = proof_only(@margins + [margin])
  added = @lengths.size
  var node = root
  for read, symbol in reverse word {
    invariant spells(@nodes.size, @edges, @endings) and are_shortcuts_right(@nodes, @edges)
    invariant node < @nodes.size and @endings[node] == word[read..]
    invariant lists_rightly(@nodes, @endings, @words, @margins)
    invariant every number in 0..added { @nodes[root].lists(number) }
    invariant every at, each in @nodes {
      every number in each.longer + each.in_margin {
        goes_on(@nodes, @edges, @endings, at, @words[number], number)
          or (number == added and next_node(@edges, @endings, at, word) == node)
      }
    }

    if word.size - read - 1 <= margin {
      @nodes[node].in_margin.push(added)
    } else {
      @nodes[node].longer.push(added)
    }

    parent = node
    node = @edges.get_or_insert((node, symbol), @nodes.size)
    if node == @nodes.size {
      if node == parent + 1 { @nodes[parent].to_next = symbol }
      @nodes.push(Node {})
      @endings = proof_only(@endings + [word[read..]])
    }
  }

  @nodes[node].whole.push(added)
  @is_sorted = @is_sorted and word.size >= @longest
  @longest = max(@longest, word.size)
  @lengths.push(word.size)
}

// Has each node list its shortest words first, if they weren't added that way. `add` doesn't keep
// them so, since that could move a whole list for each word.
pub fn Index.sort(edit self) {
  claim @is_sorted and @words == old @words and @margins == old @margins

  if @is_sorted { return }
  for edit node in @nodes {
    sort_by_length(edit node.longer, @lengths)
    sort_by_length(edit node.in_margin, @lengths)
  }

  @is_sorted = true
}

// The lengths are looked up first. To do that in the sort's key would make the package's proofs
// rest on an unproved claim of the sort.
fn sort_by_length(edit numbers: List<Size>, lengths: [Size]) {
  proved require every number in numbers { number < lengths.size }
  claim every number in numbers { (old numbers).has(number) }
  claim every number in old numbers { numbers.has(number) }

  if numbers.size < 2 { return }
  var sized = numbers.map(number => (lengths[number], number))
  sized.sort_by_int(((length, _)) => length)
  numbers = sized.map(((_, number)) => number)
}

// The nodes that one word adds lie in a row, so following a long word seldom has to look in the
// map.
fn Index.child(self, node: Size, symbol: Char) -> Size? {
  require node < @nodes.size
  claim result == @edges.get((node, symbol))

  if @nodes[node].to_next == symbol { node + 1 } else { @edges.get((node, symbol)) }
}

// Returns a word that `text` ends with, if there is one.
pub fn Index.find_ending(self, text: [Char]) -> Size? {
  claim if result is some(number) { number < @words.size and ends_with(text, @words[number]) }
  claim if result is none {
    every word in @words { not ends_with(text, word) }
  }

  var node = root
  for read, symbol in reverse text {
    invariant node < @nodes.size and @endings[node] == text[read..]
    invariant every number, word in @words {
      if ends_with(text, word) { @nodes[node].lists(number) }
    }

    if not @nodes[node].whole.is_empty() { break }
    node = try @child(node, symbol)
  }

  @nodes[node].whole.first()
}

// One of the index's words, and where it ends in a text.
pub data Match { number: Size, end: Size }

// Returns the match that ends first, of those that end after text[..done]. It passes over a place
// if the word that it finds there isn't wanted.
pub fn Index.next_match(
  self,
  text: [Char],
  done: Size,
  is_wanted: pure fn(Size) -> Bool,
) -> Match? {
  claim if result is some(found) {
    found.number < @words.size
      and is_wanted(found.number)
      and occurs_at(@words[found.number], text, found.end - @words[found.number].size)
  }

  spec wants_all = every number in 0..@words.size { is_wanted(number) }
  claim if result is none and wants_all {
    every word in @words {
      every at in 0..text.size + 1 { at + word.size <= done or not occurs_at(word, text, at) }
    }
  }

  for end in done + 1..text.size + 1 {
    invariant if wants_all {
      every word in @words {
        every at in 0..text.size + 1 {
          if done < at + word.size < end { not occurs_at(word, text, at) }
        }
      }
    }

    if @find_ending(text[..end]) is some(number) and is_wanted(number) {
      return Match { number, end }
    }
  }

  none
}

// Returns each word that `text` ends with, and each word that ends with `text`. With
// `skips_margins`, it leaves out a longer word if all of `text` is within its margin. With a
// `max_length`, it may leave out a word that has more symbols than that.
pub fn Index.aligned_with(self, text: [Char], skips_margins: Bool, max_length: Int?) -> List<Size> {
  require max_length is none or @is_sorted
  claim every number in result { number < @words.size and are_aligned(text, @words[number]) }
  claim every number, word in @words {
    if are_aligned(text, word) and max_length is none {
      result.has(number) or (skips_margins and text.size <= @margins[number])
    }
  }

  var node = root, found = List<Size>()
  for read, symbol in reverse text {
    invariant node < @nodes.size and @endings[node] == text[read..]
    invariant every number, word in @words {
      if are_aligned(text, word) { found.has(number) or @nodes[node].lists(number) }
    }

    found.extend(@nodes[node].whole)
    node = @child(node, symbol) else return found
  }

  if not skips_margins { found.extend(@within(@nodes[node].in_margin, max_length)) }
  found + @nodes[node].whole + @within(@nodes[node].longer, max_length)
}

// The part of a node's sorted list that's needed for words of up to this length.
fn Index.within(self, numbers: [Size], max_length: Int?) -> [Size] {
  proved require every number in numbers { number < @lengths.size }
  claim every number in result { numbers.has(number) }
  claim if max_length is none { result == numbers }

  if max_length is some(most) {
    numbers[..numbers.partition_point(number => @lengths[number] <= most)]
  } else {
    numbers
  }
}

spec fn Node.lists(self, number: Int) -> Bool {
  @whole.has(number) or @longer.has(number) or @in_margin.has(number)
}

// Following an edge puts its symbol in front of the ending.
spec fn spells(node_count: Int, edges: Edges, endings: [List<Char>]) -> Bool {
  endings.size == node_count
    and node_count > 0
    and endings[root].is_empty()
    and every key, child in edges {
      key.0 < node_count and child < node_count and endings[child] == [key.1] + endings[key.0]
    }
}

spec fn are_shortcuts_right(nodes: [Node], edges: Edges) -> Bool {
  every at, node in nodes {
    if node.to_next is some(symbol) { edges.get((at, symbol)) == at + 1 }
  }
}

// A node only lists words that have its ending.
spec fn lists_rightly(
  nodes: [Node],
  endings: [List<Char>],
  words: [List<Char>],
  margins: [Size],
) -> Bool {
  endings.size == nodes.size and every at, node in nodes {
    (every number in node.whole { number < words.size and words[number] == endings[at] })
      and (every number in node.in_margin {
        number < margins.size and endings[at].size <= margins[number]
      })
      and every number in node.longer + node.in_margin {
        number < words.size
          and words[number].size > endings[at].size
          and ends_with(words[number], endings[at])
      }
  }
}

// Where the path that spells a word goes from this node.
spec fn next_node(edges: Edges, endings: [List<Char>], at: Int, word: [Char]) -> Size? {
  ending = try endings.get(at)
  edges.get((at, try word.get(word.size - ending.size - 1)))
}

// The next node on a word's path lists it too.
spec fn goes_on(
  nodes: [Node],
  edges: Edges,
  endings: [List<Char>],
  at: Int,
  word: [Char],
  number: Int,
) -> Bool {
  next_node(edges, endings, at, word) is some(child)
    and child < nodes.size
    and nodes[child].lists(number)
}
