# Reviews

## 2027-01-07, of 01d44d4
I found one bug, which is about time. I saw no wrong answer, lost rule or panic.

### Bug: a large table whose strings start and end with one character takes minutes to give up
**Input.** The equations are `:word N:` = `[N]` for each N from 0 to 99,999. That's the ticket's case 7 with colons for its angle brackets, as in a table of shortcodes or placeholders.

**The right answer** is `:unfinished` at `:added_rules`, within seconds. The first rule already disagrees with itself, in `:word 0:word 0:`, so a budget of 0 needs nothing more. The first 32 rules alone have over 1,000 such conflicts, which is all that the default budget can settle. Case 7 itself takes 0.4 s.

**What it did.** The answers are right, but the time goes by the square of the table's size:

| Call | Equations | Time |
|-|-|-|
| `complete`, default budget | 10,000 | 2 s |
| | 20,000 | 8 s |
| | 40,000 | 33 s |
| | 100,000 | 221 s |
| `complete`, `added_rules: 0` | 100,000 | 66 s |
| `load` of the same pairs as rules, refused as `:unresolved` | 100,000 | 60 s |

README.md does say that tables which overlap heavily are slower, but the worst time that it gives for them is 20 seconds. The largest such table in test/large.stet has 10,000 equations.

### For the owner to decide
README.md or NOTES.md names each of these gaps. I tried them, and they could hurt a user.
1. **Some slow tables load hardly faster than they complete,** though the ticket asks for "much quicker". `shuffles(60)` from test/large.stet, with a budget of 100,000 rules and a size of 200, takes 15 s to complete and 8 s to save and load. The equations xy = yx for each pair of 500 characters take 19 s to complete, and 19 s to save and load. Case 8 does load in a tenth of the time. Is checking every overlap at each load worth that? If so, README.md should say that it isn't only easy tables that gain little.
2. **A text of 239 bytes can keep `load` busy for good.** It has an empty order, and the rules `h0` → `ah`, `h1` → `bh`, `h$` → `!$`, `a!` → `!1`, `b!` → `ah`, `Q!$` → nothing, and `<`, n `z`s, `Q` → n `b`s. It takes 3 s for n = 24 and 12 s for 26, and doubles with each one more. I stopped n = 60 after 30 s. Should `load` have a limit of its own?
3. **Dropping a rule by hand silently leaves the rules that were derived from it.** Save the README's first table, and drop `["->","→"]`. It loads and leaves `->` alone, but still turns `-->` into `-→`. The text doesn't show which rules were derived. Should README.md warn of that?
4. **A harmless edit is refused:** `["kolour","colour"]` beside `["colour","color"]`. This is the open question in NOTES.md.
5. **Completion can give up on a table that it could finish.** aabb, cbba and bab, each equal to nothing, finish with a budget of 1 rule but not of 2. And ab = x with bc = y stops at once at the default `rule_size` if c weighs 100.
6. **A long run of one character is slow to normalize.** With the README's first table, 40,000 hyphens take 8 s. With a rule for a line break and 1,000 spaces, 1 MB of spaces takes 15 s.

### What I tried
I used a built caller, and compared it with a plain model in Python. Neither is committed. The model agreed in every case.
- 20,000 random tables, with random orders and small budgets, over quotes, backslashes, U+0000, U+FEFF, U+10FFFF and the characters next to the surrogates. I checked the rules, the forms, the saved text's exact spelling, and that it loads back.
- 60,000 texts of those rules, most with a rule added, dropped or repeated, or a changed order, in varied spacing, escapes and sequence. Then 60,000 with a byte or two damaged. I checked which error each got.
- About 65 texts by hand: odd numbers, surrogates, escaped and repeated field names, byte-order marks, UTF-16, Latin-1 and a merge conflict's marker.
- Large texts: a million rules, a million copies of one, an order of every character, a side of 2 million characters, nesting a million deep, 500,000 unknown fields, and 100,000 whole words with one rule added. None took over 5 s to load or refuse.
- `sh slow/user.sh`, which passes.
