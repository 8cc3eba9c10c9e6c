# Notes

## Rules that must always hold
1. Under every order, every rewrite makes a text simpler, so normalizing always ends, at the simplest equivalent text. A text is simpler if it's lighter, or as heavy and earlier at the first character that differs.
2. A finished normalizer gives two texts the same form exactly when my equations make them equal, so both sides of an equation get one form, whatever is around them. The order only chooses among equal texts, and never changes which are equal.
3. With a finished normalizer, the result doesn't depend on which rule runs first, or where.
4. The budget is never overspent, and running out of it is never reported as success. Completion only gives up when settling the overlap that it shows would break the limit that it names. The limit on a rule's size counts a side's weight.
5. If completion doesn't finish, I'm shown an overlap where the rules really disagree, and the partial rules say just what my equations said.
6. The outcome doesn't depend on how I list my equations: their order, which way around they are, or how often.
7. Under one order, finished rules are the same whatever the budget was, and whether or not I carried on from partial rules, even those of another order.
8. No text makes loading crash. A loaded normalizer has just the text's order and rules, and keeps rules 1 to 3, with those rules as its equations. So a text is refused if one of its rules doesn't make a text simpler, or if two disagree where they overlap. Loading never turns a rule around or adds one.
9. What a normalizer saves always loads, with the same order and rules as before, and gives every text the same form.

## Other rules
- Either side of an equation may be empty.
- If both limits are reached at once, the one that's reported is `:added_rules`.
- Text isn't put in a Unicode normal form, so "é" as one code point and as two are different unless an equation joins them.
- Two orders are `==` if they were given the same alphabet and the same weights, however the weights were listed.
- A rule, an overlap, a mismatch or a refusal prints its strings as JSON strings.
- A rule that a text lists twice is loaded once. A rule whose sides are the same is refused, since it makes nothing simpler.
- A text is refused if it repeats a field, has half a surrogate pair, or writes a weight as `2.0` or `1e1`. A weight that doesn't fit in an Int counts as the wrong shape. A byte-order mark at the start is skipped.
- If a text has several problems, the first of these is reported: its JSON or shape, its order, a rule that isn't simpler, a rule that another can rewrite, and an overlap.
