import system { FakeLog, FakeStdout }

test "the demo shows a finished table and an unfinished one" {
  var stdout = FakeStdout.new()
  _ = with Console = edit stdout, Log = FakeLog.new() { main() }
  expect stdout.out.utf8_lossy().lines() == [
    `"--" -> "–"`,
    `"->" -> "→"`,
    `"–-" -> "-–"`,
    `"–>" -> "-→"`,
    `So "a --> b" is "a -→ b".`,
    "The limit on added_rules was reached with 3 rules.",
    `"baaabab" becomes "abaabbb" by "baaaba" -> "abaabb", but "baaaaba" by "bab" -> "aba"`,
  ]
}
