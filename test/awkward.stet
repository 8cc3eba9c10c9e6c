// Tables that need little work, but are easy to spend minutes on.
import canonical { Budget }
import ./timing { Table, finishes, is_unresolved, quickly, stops, stops_at_once, timed }

fn passage(clauses: Int) -> Text {
  List.filled_by(clauses, i => "Clause {i} applies. ").join("")
}

// The passage's last space can start any of the words.
fn passage_beside_words() {
  words: Table = List.filled_by(10_000, i => (" word{i.zero_pad(4)} ", " w{i.zero_pad(4)} "))
  long = passage(5000)
  partial = stops_at_once("a long passage", words + [(long, "")])
  if not words.any(((word, _)) => partial.overlap.text.strip_prefix(long) == word[1..]) {
    panic("the overlap isn't the passage and a word")
  }

  short = words + [(passage(5), "")]
  outcome = timed("a short passage", short, Budget { added_rules: 10_000 }, limits: quickly)
  if finishes(outcome, 10_001).normalize("a word0007 b") != "a w0007 b" { panic("a form is wrong") }
  stops(timed("one rule less", short, Budget { added_rules: 9999 }, limits: quickly), :added_rules)
}

// Each of these overlaps each of the others, in a colon that neither leaves in place.
fn shortcodes() {
  table: Table = List.filled_by(100_000, i => (":word {i}:", "[{i}]"))
  _ = stops_at_once("100,000 shortcodes", table)
  stops(timed("with the default budget", table, limits: quickly), :added_rules)
  is_unresolved("100,000 shortcodes", [], table, quickly)
}

fn main() {
  passage_beside_words()
  shortcodes()
}
