// Spends the default budget on 1,000 overlaps of 104 KB each. That's too near its limit for a busy
// machine, so run it on a quiet one: `stet build slow/long_passage.stet -o tmp/long && tmp/long`.
import tasks
import /test/tables { padded_words, passage }
import /test/timing { expect_unfinished, timed }

fn main() {
  limits = tasks.Limits { cpu: :total(20s), memory: 500_000_000 }
  for replacement in ["", "§"] {
    table = padded_words() + [(passage(5000), replacement)]
    expect_unfinished(
      timed("a passage that equals \"{replacement}\"", table, limits: limits),
      :added_rules,
    )
  }
}
