// Examples of saving and loading, using only what a user can see.
import canonical { Budget, LoadError, Mismatch, Order, OrderError, Rule }
import ./outcomes { finished }

const spellings = `{"alphabet":"zs","weights":[["ß",2]],"rules":[["ß","ss"],["colour","color"]]}`
const reconciled = `{"alphabet":"","weights":[],"rules":[["ab","x"],["bc","y"],["xc","ay"]]}`
const order_alone = `{"alphabet":"cba","weights":[["x",100],["y",1]],"rules":[]}`

test "a normalizer is saved as its order and its rules" {
  expect finished([("colour", "color"), ("ß", "ss")], Order("zs", [('ß', 2)])).save() == spellings
  expect finished([("ab", "x"), ("bc", "y")]).save() == reconciled
}

test "each weight that was given is saved, in its character's numerical order" {
  expect finished([], Order("cba", [('y', 1), ('x', 100)])).save() == order_alone
  expect finished([], Order("🙂ba", [('🙂', 3), ('\u{FFFD}', 1), ('b', 2), ('a', 9)])).save()
    == `{"alphabet":"🙂ba","weights":[["a",9],["b",2],["`
      + "\u{FFFD}"
      + `",1],["🙂",3]],"rules":[]}`
}

test "the weights' listing makes no difference to an order" {
  expect Order("a", [('y', 1), ('x', 2)]) == Order("a", [('x', 2), ('y', 1)])
}

test "a loaded normalizer has the order that was saved" {
  loaded = canonical.load(spellings)
  expect loaded.normalize("colour Straße") == "color Strasse"
  expect loaded.order.is_simpler("ss", "ß") and loaded.order == Order("zs", [('ß', 2)])

  expect canonical.load(order_alone).normalize("xyz") == "xyz"
  expect canonical.load(order_alone).order == Order("cba", [('y', 1), ('x', 100)])
}

test "a loaded normalizer has the rules that completion added" {
  loaded = canonical.load(reconciled)
  expect loaded.normalize("abc") == "ay"
  expect loaded.are_equivalent("xc", "ay") and not loaded.are_equivalent("x", "y")
  expect loaded.save() == reconciled
}

test "a loaded normalizer checks a table" {
  rows = [("colour", "color"), ("ss", "ß"), ("ßß", "ss")]
  expect canonical.load(spellings).mismatches(rows) == [
    Mismatch { position: 1, from: "ss", to: "ß", form: "ss" },
    Mismatch { position: 2, from: "ßß", to: "ss", form: "ssss" },
  ]
}

test "an edited text may have any spacing, escapes and sequence" {
  edited = [
    `{`,
    `  "rules": [["colour", "color"], ["grey", "gray"], ["\u00df", "ss"]],`,
    `  "weights": [["ß", 2]],`,
    `  "alphabet": "zs"`,
    `}`,
  ]
  loaded = canonical.load(each("", "\u{FEFF}") + edited.join(each("\n", "\r\n\t")) + each("", "\n"))
  expect loaded.normalize("grey colour") == "gray color"
  expect loaded.save()
    == `{"alphabet":"zs","weights":[["ß",2]],"rules":[["ß","ss"],["grey","gray"],["colour","color"]]}`

  expect canonical.load(`{"weights":[["y",1],["x",100]],"rules":[],"alphabet":"cba"}`).save()
    == order_alone
}

test "characters that JSON escapes are loaded as they were" {
  normalizer = finished([("\t", " "), ("“", "\""), ("\u{0}", ""), ("🙂", "\\")], Order(" "))
  loaded = canonical.load(normalizer.save())
  expect loaded.rules() == normalizer.rules() and loaded.rules().size == 4
  expect loaded.normalize("\t“\u{0}🙂") == " \"\\"
}

test "a rule that's listed twice is loaded once" {
  expect canonical.load(reconciled.replace(`]]`, `],["ab","x"]]`)).save() == reconciled
}

test "a dropped rule's equation no longer holds" {
  loaded = canonical.load(spellings.replace(`,["colour","color"]`, ""))
  expect loaded.normalize("colour Straße") == "colour Strasse"
}

test "a dropped rule leaves those that came from it, and completing again doesn't" {
  edited = finished([("--", "–"), ("->", "→")]).save().replace(`["->","→"],`, "")
  expect edited == `{"alphabet":"","weights":[],"rules":[["--","–"],["–-","-–"],["–>","-→"]]}`
  loaded = canonical.load(edited)
  expect loaded.normalize("->") == "->" and loaded.normalize("-->") == "-→"

  again = finished([("--", "–")])
  expect again.normalize("->") == "->" and again.normalize("-->") == "–>"
}

fn refusal(text: [u8]) -> LoadError {
  _ = canonical.load(text) catch e { return e }
  panic("it was loaded")
}

// What's said of a text that doesn't have the saved form.
fn complaint(text: [u8]) -> Text {
  error = refusal(text)
  expect error is :malformed(_)
  "{error}".trim_prefix("the text isn't a saved normalizer: ")
}

fn with_weights(entries: Str) -> Text {
  reconciled.replace(`"weights":[]`, "\"weights\":[{entries}]")
}

fn with_rule(entry: Str) -> Text { reconciled.replace(`]]`, "],{entry}]") }

test "a text that isn't JSON is refused" {
  expect complaint("") == "must be JSON, but is empty"
  expect complaint(reconciled.trim_suffix("}")) == "must be JSON, but ends too soon"
  expect refusal(reconciled + reconciled) is :malformed(_)
  expect refusal(with_rule("[".repeat(1_000_000))) is :malformed(_)

  // This cuts "ß" in two, which leaves bytes that aren't UTF-8.
  expect refusal(spellings.bytes.filter(byte => byte != 0x9F)) is :malformed(_)
}

test "a text is refused unless it has each of the three fields once, and no other" {
  expect complaint("[]") == "must be an object"
  expect complaint(reconciled.replace(`"alphabet":"",`, "")) == `"alphabet": is needed`
  expect complaint(reconciled.replace(`"weights":[],`, "")) == `"weights": is needed`
  expect complaint(`{"alphabet":"","weights":[]}`) == `"rules": is needed`
  expect complaint(reconciled.replace("[],", "null,")) == `"weights": is null`
  expect complaint(reconciled.replace("}", `,"rules":[]}`)) == `"rules": appears twice`
  expect complaint(reconciled.replace("}", `,"budget":1}`))
    == `"budget": line 1: the name at column 73 isn't allowed here`
}

test "an entry of the wrong shape is refused" {
  expect complaint(with_rule(`["ab"]`)) == `"rules[3]": has the wrong number of items`
  expect complaint(with_rule(`["q","p","o"]`)) == `"rules[3][2]": has the wrong number of items`
  expect complaint(with_rule(`["q",1]`)) == `"rules[3][1]": must be a string`
  expect complaint(with_rule(`["\ud83d",""]`)) == `"rules[3][0]": has half of a surrogate pair`
  expect complaint(with_weights(each(`["ab",2]`, `["",2]`, `["e\u0301",2]`)))
    == `"weights[0][0]": must be one character`
  expect complaint(with_weights(each(`["x",2.5]`, `["x","2"]`)))
    == `"weights[0][1]": must be a whole number`
  expect complaint(with_weights(`["x",99999999999999999999]`)) == `"weights[0][1]": is out of range`
  expect refusal(with_weights(each(`["x",2.0]`, `["x",1e1]`))) is :malformed(_)
}

fn order_error(text: Str) -> OrderError? {
  if refusal(text) is :bad_order(e) { e } else { none }
}

test "a bad order is refused as it is when it's made" {
  repeated = with_weights(each("", `["q",0]`)).replace(`"alphabet":""`, `"alphabet":"aba"`)
  expect order_error(repeated) == OrderError { character: 'a', reason: :repeated_in_alphabet }
  expect "{refusal(repeated)}" == `in the order, "a" is twice in the alphabet`
  expect order_error(with_weights(each(`["q",101]`, `["q",0]`, `["q",-1]`, `["q",101],["p",0]`)))
    == OrderError { character: 'q', reason: :weight_out_of_range }
  expect order_error(with_weights(`["q",2],["q",2]`))
    == OrderError { character: 'q', reason: :repeated_weight }
}

test "a rule that doesn't make a text simpler is refused, and not turned around" {
  lighter = refusal(spellings.replace("2", "1"))
  expect lighter is :not_simpler(rule) and rule == Rule { from: "ß", to: "ss" }
  expect "{lighter}" == `the rule "ß" -> "ss" doesn't make a text simpler`
  expect refusal(with_rule(each(`["q","q"]`, `["",""]`, `["","q"]`, `["p","q"]`, `["x","ab"]`)))
    is :not_simpler(_)
}

test "a rule is refused if another can rewrite one of its sides" {
  expect "{refusal(spellings.replace(`"color"]`, `"color"],["kolour","colour"]`))}"
    == `a side of the rule "kolour" -> "colour" can be rewritten by "colour" -> "color"`
  expect refusal(with_rule(each(`["ab","z"]`, `["qabq","qxq"]`, `["b",""]`, `["y",""]`)))
    is :rewritable(_, _)
}

test "rules that are refused as rewritable can be completed, and then load" {
  text = `{"alphabet":"","weights":[],"rules":[["colour","color"],["kolour","colour"]]}`
  expect refusal(text) is :rewritable(_, _)

  equations = [("kolour", "colour"), ("colour", "color")]
  saved = finished(equations, budget: Budget { added_rules: 0 }).save()
  expect saved == `{"alphabet":"","weights":[],"rules":[["colour","color"],["kolour","color"]]}`
  expect canonical.load(saved).normalize("kolour") == "color"
}

test "rules that disagree are refused, and none is added to reconcile them" {
  expect "{refusal(reconciled.replace(`,["xc","ay"]`, ""))}"
    == `the rules disagree: "abc" becomes "xc" by "ab" -> "x", but "ay" by "bc" -> "y"`

  // This one disagrees with itself, in "pqpqp".
  expect refusal(with_rule(`["pqp","z"]`)) is :unresolved(_)
}

test "a text with several problems shows them one at a time as it's mended" {
  var text: Text =
    `{"alphabet":"aa","weights":[],"rules":[["ab","x"],["bc","y"],["abd",""],["p","q"],["z"]]}`
  expect refusal(text) is :malformed(_)

  text = text.replace(`,["z"]`, "")
  expect order_error(text) == OrderError { character: 'a', reason: :repeated_in_alphabet }

  text = text.replace(`"aa"`, `""`)
  expect refusal(text) is :not_simpler(rule) and rule == Rule { from: "p", to: "q" }

  text = text.replace(`,["p","q"]`, "")
  expect "{refusal(text)}" == `a side of the rule "abd" -> "" can be rewritten by "ab" -> "x"`

  text = text.replace(`,["abd",""]`, "")
  expect refusal(text) is :unresolved(overlap) and overlap.text == "abc"

  text = text.replace(`,["bc","y"]`, "")
  expect canonical.load(text).rules() == [Rule { from: "ab", to: "x" }]
}

// The first five rules count a binary number down, and the last would start them on 60 digits.
test "a rule is refused without rewriting its sides" {
  counter = `["h0","0h"],["h1","1h"],["h$","!$"],["0!","!1"],["1!","0h"]`
  expect refusal(with_rule("{counter},[\"{"1".repeat(60)}h$\",\"\"]")) is :rewritable(_, _)
}

// A long run of one character is slow to complete. test/large.stet has those.
type Side = Text where it.size <= 40

test "any strings and any order are loaded as they were" (a: Side, b: Side, characters: [Char]) {
  listed = Set.of(characters).keys()
  order = Order(Text.from_chars(listed), listed.map(character => (character, 2)))
  :finished(normalizer) = canonical.complete([(a, b)], Budget { added_rules: 5 }, order) else return
  loaded = canonical.load(normalizer.save())
  expect loaded.order == order and loaded.rules() == normalizer.rules()
}
