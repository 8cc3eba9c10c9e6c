// Draws large tables of awkward kinds, and expects each to get its answer in little time and
// memory. What a table costs shouldn't depend on how its entries are numbered, on which way its
// strings are read, or on the order. Give it a number to draw that many of each kind.
import canonical { Budget, Order, Outcome }
import random
import ./tables { Table }
import ./timing {
  expect_finished, expect_load_refused, expect_reloads, expect_rules, expect_unfinished, quickly,
  timed,
}

// The choices that any kind of table can be written with.
type Style {
  rng: random.Rng,
  seed: Int,
  is_mirrored: Bool,
  weights: List<(Char, Int)>,
  order: Order,
}

fn Style.new(seed: Int) -> Style {
  var rng = random.new(u64(seed)), digits = "0123456789".char_list()
  rng.shuffle(edit digits)
  listed = if seed % 4 < 2 { digits[..0] } else { digits[..4] }
  weights = listed.map(digit => (digit, 2 + rng.below(3)))
  order = Order(Text.from_chars(listed), weights) catch e { panic("{e}") }
  Style { rng, seed, is_mirrored: seed % 2 == 1, weights, order }
}

fn Style.one_of<T: Copy>(edit self, choices: [T]) -> T {
  @rng.choice(choices) else panic("there's no choice")
}

// Different numbers, which run upward, downward or at random, and may all be as wide.
fn Style.numbers(edit self, count: Int) -> List<Text> {
  width = @one_of([1, 6])
  var numbers = List.filled_by(count, i => i.zero_pad(width))
  match @seed % 3 {
    0 => numbers.reverse()
    1 => @rng.shuffle(edit numbers)
    else => {}
  }

  numbers
}

fn Style.written(self, equations: Table) -> Table {
  if @is_mirrored { equations.map(((a, b)) => (mirrored(a), mirrored(b))) } else { equations }
}

fn mirrored(text: Str) -> Text { Text.from_chars(text.char_list().reversed()) }

fn Style.completed(self, kind: Str, equations: Table, added_rules: Size) -> Outcome {
  timed("{kind}, seed {@seed}", @written(equations), Budget { added_rules }, @order, quickly)
}

// A long side overlaps each of many short ones. The rule for such a conflict may make its short
// rule unnecessary, or leave it in place, or be too large to add.
fn long_among_short(edit style: Style) {
  words: Table = style.numbers(10_000).map(number => (" word{number} ", " w{number} "))
  passage = style.numbers(2500).map(number => "Clause {number} applies. ").join("")
  variants = [("", 0), ("§", 300), ("", 300), ("§".repeat(40_000), 300)]
  (replacement, added_rules) = variants[style.seed / 2 % variants.size]
  outcome = style.completed("a long passage", words + [(passage, replacement)], added_rules)
  expect_unfinished(outcome, if replacement.size > 100 { :rule_size } else { :added_rules })
}

// Every rule conflicts with every other, or half of them with the other half. One of them may be
// much shorter than the rest.
fn all_in_conflict(edit style: Style) {
  mark = style.one_of([":", "%%", " "])
  is_halved = style.one_of([false, true])
  var rules = Table()
  for at, number in style.numbers(80_000) {
    opening = if is_halved and at % 2 == 0 { "<" } else { mark }
    closing = if is_halved and at % 2 == 1 { ">" } else { mark }
    rules.push(("{opening}word-{number}{closing}", "[{number}]"))
  }

  if style.one_of([false, true]) { rules.push(("{mark}ok{mark}", "!")) }
  expect_unfinished(style.completed("shortcodes", rules, style.one_of([0, 1000])), :added_rules)
  expect_load_refused("them", style.weights, style.written(rules), quickly)
}

// This is heavier than any day's name, so each rule points from a day to the one before it.
const step_back = ", and then a day earlier."

fn calendar(letter: Str, days: [Text]) -> Table {
  List.filled_by(days.size - 1, n => ("[{letter}{days[n + 1]}]{step_back}", "[{letter}{days[n]}]"))
}

// Each equation can only be simplified once another has been. A passage names all the days.
fn joined_calendars(edit style: Style) {
  days = style.numbers(6000)
  var equations = calendar("a", days), rules = calendar("a", days)
  for letter in style.one_of(["b", "bc"]).chars {
    equations.append(calendar("{letter}", days))
    equations.push(("[a{days[days.size - 1]}]", "[{letter}{days[days.size - 1]}]"))
    rules.append(days.map(day => ("[{letter}{day}]", "[a{day}]")))
  }

  equations.push(("({days.map(day => "[b{day}]").join(" ")})", "!"))
  rules.push(("({days.map(day => "[a{day}]").join(" ")})", "!"))
  normalizer = expect_finished(style.completed("joined calendars", equations, 0), rules.size)
  _ = expect_reloads(normalizer)
  expect_rules(normalizer.rules(), style.written(rules))
}

// A calendar whose last two days are equal has just one day. The simplest name for that keeps
// changing on the way, and each name has a note.
fn collapsed_calendar(edit style: Style) {
  days = style.numbers(10_000)
  equations = calendar("a", days)
    + [("[a{days[days.size - 1]}]", "[a{days[days.size - 2]}]")]
    + days.map(day => ("[a{day}] has the note {day};", "<{day}>"))
  normalizer = expect_finished(style.completed("a collapsed calendar", equations, 0), 2 * days.size)
  _ = expect_reloads(normalizer)
}

// Each old name has a new one, and joins that to one shared name or to the next. Other names lead
// to the first of the new ones. So all are equal, however the two columns run.
fn aliases(edit style: Style) {
  count = 20_000
  news = style.numbers(count + 1)
  has_hub = style.one_of([false, true])
  var equations = Table()
  for n in 0..count {
    number = n.zero_pad(6)
    equations.push(("<old name {number}>", "[{news[n]}]"))
    equations.push(("<old name {number}>", if has_hub { "[retired]" } else { "[{news[n + 1]}]" }))
    equations.push(("<another name {number}>", "[{news[0]}]"))
  }

  names = Set.of(style.written(equations).flat_map(((a, b)) => [a, b])).keys()
  var simplest = copy names[0]
  for name in names {
    if style.order.is_simpler(name, simplest) { simplest = name }
  }

  normalizer = expect_finished(style.completed("aliases", equations, 0), names.size - 1)
  _ = expect_reloads(normalizer)
  expect_rules(
    normalizer.rules(),
    names.filter(name => name != simplest).map(name => (name, simplest)),
  )
}

fn main() {
  for seed in 0..(Env.args().first()?.to_int() else 8) {
    var style = Style(seed)
    long_among_short(edit style)
    all_in_conflict(edit style)
    joined_calendars(edit style)
    collapsed_calendar(edit style)
    aliases(edit style)
  }
}
