import ./pairs { Pair }
import ./samples { Letter, Sample, spelled, word_of }

type Step = add(List<Letter>) | drop_oldest | find(Letter, Sample)

fn slot_for(left: [Char]) -> Slot { Slot { rule: Pair { left, right: [] } } }

test "the rules that contain a word are those that a plain search finds" (steps: [Step]) {
  var windows = Windows.new(), slots = List<Slot>()
  for step in steps {
    match step {
      :add(letters) => slots.push(slot_for(word_of(letters)))
      :drop_oldest => if slots.find_where(slot => slot.rule is not none) is some(at) {
        slots[at].rule = none
      }
      :find(first, rest) => {
        letters = [first] + rest
        var expected = List<Size>()
        for at, slot in slots {
          if slot.rule is some(pair) and Text.from_chars(pair.left).contains(spelled(letters)) {
            expected.push(at)
          }
        }

        expect windows.rules_containing(slots, word_of(letters)) == expected
      }
    }
  }
}

test "a word is found at each place in a side, whichever of its windows is the rarest" {
  slots = ["abcdefghijklm", "abcdexghijklm"].map(left => slot_for(left.char_list()))
  side = "abcdefghijklm".char_list()
  var windows = Windows.new()
  for start in 0..side.size {
    for end in start + 1..=side.size {
      expected: List<Size> = if start <= 5 < end { [0] } else { [0, 1] }
      expect windows.rules_containing(slots, side[start..end]) == expected
    }
  }
}
