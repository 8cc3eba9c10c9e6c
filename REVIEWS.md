# Reviews

## 2027-01-07, of 01d44d4
I found one bug, which is about time. I saw no wrong answer, lost rule or panic.

### Bug: a large table whose strings start and end with one character takes minutes to give up
**Input.** The equations are `:word N:` = `[N]` for each N from 0 to 99,999. That's the ticket's case 7 with colons for its angle brackets, as in a table of shortcodes or placeholders.

**The right answer** is `:unfinished` at `:added_rules`, within seconds. The first rule already disagrees with itself, in `:word 0:word 0:`, so a budget of 0 needs nothing more. The first 32 rules alone have over 1,000 such conflicts, which is all that the default budget can settle. Case 7 itself takes 0.4 s.

**What it did.** The answers are right, but the time goes by the square of the table's size:

| Call | Equations | Time |
|-|-|-|
| `complete`, default budget | 10,000 | 2 s |
| | 20,000 | 8 s |
| | 40,000 | 33 s |
| | 100,000 | 221 s |
| `complete`, `added_rules: 0` | 100,000 | 66 s |
| `load` of the same pairs as rules, refused as `:unresolved` | 100,000 | 60 s |

README.md does say that tables which overlap heavily are slower, but the worst time that it gives for them is 20 seconds. The largest such table in test/large.stet has 10,000 equations.

### For the owner to decide
README.md or NOTES.md names each of these gaps. I tried them, and they could hurt a user.
1. **Some slow tables load hardly faster than they complete,** though the ticket asks for "much quicker". `shuffles(60)` from test/large.stet, with a budget of 100,000 rules and a size of 200, takes 15 s to complete and 8 s to save and load. The equations xy = yx for each pair of 500 characters take 19 s to complete, and 19 s to save and load. Case 8 does load in a tenth of the time. Is checking every overlap at each load worth that? If so, README.md should say that it isn't only easy tables that gain little.
2. **A text of 239 bytes can keep `load` busy for good.** It has an empty order, and the rules `h0` → `ah`, `h1` → `bh`, `h$` → `!$`, `a!` → `!1`, `b!` → `ah`, `Q!$` → nothing, and `<`, n `z`s, `Q` → n `b`s. It takes 3 s for n = 24 and 12 s for 26, and doubles with each one more. I stopped n = 60 after 30 s. Should `load` have a limit of its own?
3. **Dropping a rule by hand silently leaves the rules that were derived from it.** Save the README's first table, and drop `["->","→"]`. It loads and leaves `->` alone, but still turns `-->` into `-→`. The text doesn't show which rules were derived. Should README.md warn of that?
4. **A harmless edit is refused:** `["kolour","colour"]` beside `["colour","color"]`. This is the open question in NOTES.md.
5. **Completion can give up on a table that it could finish.** aabb, cbba and bab, each equal to nothing, finish with a budget of 1 rule but not of 2. And ab = x with bc = y stops at once at the default `rule_size` if c weighs 100.
6. **A long run of one character is slow to normalize.** With the README's first table, 40,000 hyphens take 8 s. With a rule for a line break and 1,000 spaces, 1 MB of spaces takes 15 s.

### What I tried
I used a built caller, and compared it with a plain model in Python. Neither is committed. The model agreed in every case.
- 20,000 random tables, with random orders and small budgets, over quotes, backslashes, U+0000, U+FEFF, U+10FFFF and the characters next to the surrogates. I checked the rules, the forms, the saved text's exact spelling, and that it loads back.
- 60,000 texts of those rules, most with a rule added, dropped or repeated, or a changed order, in varied spacing, escapes and sequence. Then 60,000 with a byte or two damaged. I checked which error each got.
- About 65 texts by hand: odd numbers, surrogates, escaped and repeated field names, byte-order marks, UTF-16, Latin-1 and a merge conflict's marker.
- Large texts: a million rules, a million copies of one, an order of every character, a side of 2 million characters, nesting a million deep, 500,000 unknown fields, and 100,000 whole words with one rule added. None took over 5 s to load or refuse.
- `sh slow/user.sh`, which passes.

## 2027-01-07, of fcea315
A second review, which looked where the one above didn't. The code is the same, so that one's bug and questions still stand. I found three more bugs, all about time or memory in `complete`. I saw no wrong answer, lost rule or panic. The budget is the default unless one is given, and there's no order.

### Bug 1: one long passage beside 10,000 whole words takes minutes and 8 GB to give up
**Input.** For each N from 0000 to 9999, in four digits, `" wordN "` = `" wN "`. One more equation removes a passage of boilerplate: it says that `"Clause 0 applies. Clause 1 applies. "` and so on, with its last space, equals nothing. With 5,000 clauses, the whole table is 350 KB.

**The right answer** is `:unfinished` at `:added_rules`, within seconds and in a few hundred MB at most. The passage's last space can start any of the words. A budget of 0 needs just one such conflict, and `load` finds one in these same pairs in 0.1 s and 36 MB. Without that space, the table finishes in 0.05 s.

**What it did.** It gave that answer, at this cost:

| Passage | Budget | Time | Peak memory |
|-|-|-|-|
| 500 clauses (10 KB) | default | 13 s | 0.8 GB |
| 1,750 clauses (36 KB) | default | 52 s | 2.7 GB |
| 5,000 clauses (104 KB) | default | 251 s | 8 GB |
| 5,000 clauses | `added_rules: 0` | 114 s | 8 GB |

That's enough to run many machines out of memory, which I didn't try. README.md gives no warning about memory, and the only long sides that it calls slow are runs of one character.

### Bug 2: two numberings joined by one equation take minutes, though no rule has to be added
**Input.** Two calendars each say which day comes before which, and one equation lines them up. For each N from 0 to 9,999, `[aM]-` = `[aN]` and `[bM]-` = `[bN]`, where M is N + 1. Then `[a10000]` = `[b10000]`.

**The right answer** is `:finished` with 20,001 rules, within seconds. They are `[bN]` → `[aN]` and `[aM]-` → `[aN]`, which have no overlaps and load in 0.03 s. The same table counted upward, with `[aN]+` = `[aM]`, `[bN]+` = `[bM]` and `[a0]` = `[b0]`, finishes in 0.05 s.

**What it did.** It finished with that many rules, but took 11 s for 5,001 equations, 52 s for 10,001 and **282 s for 20,001**. It's as slow with `added_rules: 0`, and still finishes, so this isn't README.md's table that "needs many rounds of new rules". It's also slow if the days have random names: 30 s for 8,001 equations.

### Bug 3: a table of aliases takes minutes if its two columns are numbered in opposite directions
**Input.** For each N from 00000 to 19999, in five digits, `<old name N>` = `[M]` and `<old name N>` = `[retired]`, where M is 19999 − N, also in five digits. This is the least likely of the three to be met.

**The right answer** is `:finished` with 40,000 rules, which take every name to `[00000]`, within seconds. With M = N, the equations make just the same texts equal, so they have the very same rules, and finish in 0.4 s.

**What it did.** It finished with that many rules, but took 4 s for 10,000 equations, 19 s for 20,000 and **145 s for 40,000**. No rule has to be added here either, and it's as slow with `added_rules: 0`.

### For the owner to decide
1. **Should README.md tell those who take strangers' input to limit memory too?** It advises only a CPU limit, and its proofs hold "given enough memory". Under a CPU limit of 10 s, a text of 20 MB with the one rule `<abab…ab>` → nothing loaded, and took 5.4 GB. Ordinary tables are costly too: a saved table of every Unicode character's `\N{NAME}` is 5.9 MB, and takes 0.9 GB to load.

### What I tried
I used built callers, which aren't committed. Apart from the above, nothing went wrong.
- Real tables: HTML entities, Unicode's decompositions, case folding and names, percent and `\u` escapes, garbled UTF-8, aliases of locales and encodings, and `&#N;` for all 1.1 million characters. None took over 5 s to complete or give up, and each one that finished loaded back with the same rules.
- 100,000 aliases as a chain, a shuffled chain, a star and a random graph. Then 100,000 whole words with rules for spaces, tabs, commas, line breaks, capitals, hyphens or a stop word. None took over 3 s.
- Nine presentations whose sizes are known, from the quaternions to the Coxeter group E6, each under six orders. All finished, had just that many normal forms, and loaded back.
- The ticket's third "must hold", against 87f99ca, from before saving was added. 5,000 random tables, with orders and tight budgets, gave the same outcomes and forms. Cases 7 and 8 and 32 MB of text took as long as before, within the noise.
- A normalizer that's loaded into a `const` at build time, and used from 1,000 tasks. A caller can't get around `load` by decoding a `Normalizer` or an `Order` from JSON.
- A CPU limit of 1 s, which stops bugs 1 and 2 and the earlier review's bug on time.
