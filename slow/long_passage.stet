// Spends the default budget on 1,000 overlaps of 104 KB each. That's too near its limit for a busy
// machine, so run it on a quiet one: `stet build slow/long_passage.stet -o tmp/long && tmp/long`.
import tasks
import /test/timing { Table, stops, timed }

fn main() {
  words: Table = List.filled_by(10_000, i => (" word{i.zero_pad(4)} ", " w{i.zero_pad(4)} "))
  passage = List.filled_by(5000, i => "Clause {i} applies. ").join("")
  limits = tasks.Limits { cpu: :total(20s), memory: 500_000_000 }
  for replacement in ["", "§"] {
    table = copy words + [(passage, replacement)]
    stops(timed("a passage that equals \"{replacement}\"", table, limits: limits), :added_rules)
  }
}
