// Finds words by how they end. It's a trie that spells each word backward, so a search takes one
// step for each symbol that matches, however many words there are.

// A node stands for the ending that leads to it. It lists the words that are just that ending, and
// those that have more in front of it.
type Node { whole: List<Size> = [], longer: List<Size> = [] }

// Words are numbered from 0, in the order they were added.
pub type Index { nodes: List<Node>, edges: Map<(Size, Char), Size>, size: Size }

// The node for the empty ending.
const root: Size = 0

pub fn Index.new() -> Index { Index { nodes: [Node {}], edges: Map(), size: 0 } }

pub fn Index.add(edit self, word: [Char]) {
  var node = root
  for symbol in reverse word {
    @nodes[node].longer.push(@size)
    node = @edges.get_or_insert((node, symbol), @nodes.size)
    if node == @nodes.size { @nodes.push(Node {}) }
  }

  @nodes[node].whole.push(@size)
  @size += 1
}

// Returns a word that `text` ends with, if there is one.
pub fn Index.find_ending(self, text: [Char]) -> Size? {
  var node = root
  for symbol in reverse text {
    if not @nodes[node].whole.is_empty() { break }
    node = try @edges.get((node, symbol))
  }

  @nodes[node].whole.first()
}

// Returns each word that `text` ends with, and each word that ends with `text`.
pub fn Index.aligned_with(self, text: [Char]) -> List<Size> {
  var node = root, found = List<Size>()
  for symbol in reverse text {
    found.extend(@nodes[node].whole)
    node = @edges.get((node, symbol)) else return found
  }

  found + @nodes[node].whole + @nodes[node].longer
}
