// Tables that more than one script uses.

pub type Table = List<(Text, Text)>

// The spaces make each of these 10,000 match a whole word.
pub fn padded_words() -> Table {
  List.filled_by(10_000, i => (" word{i.zero_pad(4)} ", " w{i.zero_pad(4)} "))
}

// Its last space can start any of the padded words.
pub fn passage(clauses: Int) -> Text {
  List.filled_by(clauses, i => "Clause {i} applies. ").join("")
}
