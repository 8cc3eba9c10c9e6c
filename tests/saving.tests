// Examples of saving and loading, using only what a user can see.
import canonical { Normalizer, Order }

fn finished(equations: [(Str, Str)], order: Order = Order.empty()) -> Normalizer {
  :finished(normalizer) = canonical.complete(equations, order: order) else panic("it didn't finish")
  normalizer
}

const spellings = `{"alphabet":"zs","weights":[["ß",2]],"rules":[["ß","ss"],["colour","color"]]}`
const reconciled = `{"alphabet":"","weights":[],"rules":[["ab","x"],["bc","y"],["xc","ay"]]}`
const order_alone = `{"alphabet":"cba","weights":[["x",100],["y",1]],"rules":[]}`

test "a normalizer is saved as its order and its rules" {
  expect finished([("colour", "color"), ("ß", "ss")], Order("zs", [('ß', 2)])).save() == spellings
  expect finished([("ab", "x"), ("bc", "y")]).save() == reconciled
}

test "each weight that was given is saved, in its character's numerical order" {
  expect finished([], Order("cba", [('y', 1), ('x', 100)])).save() == order_alone
  expect finished([], Order("🙂ba", [('🙂', 3), ('\u{FFFD}', 1), ('b', 2), ('a', 9)])).save()
    == `{"alphabet":"🙂ba","weights":[["a",9],["b",2],["`
      + "\u{FFFD}"
      + `",1],["🙂",3]],"rules":[]}`
}

test "the weights' listing still makes no difference to an order" {
  expect Order("a", [('y', 1), ('x', 2)]) == Order("a", [('x', 2), ('y', 1)])
}
