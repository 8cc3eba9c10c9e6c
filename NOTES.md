# Notes

## Open questions
None.

## Rules that must always hold
1. Under every order, every rewrite makes a text simpler, so normalizing always ends, at the simplest equivalent text. A text is simpler if it's lighter, or as heavy and earlier at the first character that differs.
2. With a finished normalizer, both sides of each of my equations have the same normal form, whatever is around them.
3. With a finished normalizer, the result doesn't depend on which rule runs first, or where.
4. Two texts never get the same form unless my equations make them equal.
5. Running out of budget is never reported as success, and the budget is never overspent. Its limit on a rule's size counts a side's weight.
6. If completion doesn't finish, I'm shown an overlap where the rules really disagree, and the partial rules say just what my equations said.
7. Completion only gives up when settling that overlap would break the limit that it names.
8. The outcome doesn't depend on how I list my equations: their order, which way around they are, or how often.
9. Under one order, finished rules are the same whatever the budget was, and whether or not I carried on from partial rules, even those of another order.
10. An order only chooses among equal texts. Any two normalizers finished from the same equations agree on which texts are equal, whatever their orders.
11. An empty order gives the same outcome as none, on any budget.
12. A normalizer that's saved and loaded has the same order and rules as before, and gives every text the same form.
13. No text makes loading crash.
14. A loaded normalizer has just the text's order and rules, and keeps rules 1 to 4, with those rules as its equations. So a text is refused if one of its rules doesn't make a text simpler, or if two disagree where they overlap. Loading never turns a rule around or adds one.

## Other rules
- Either side of an equation may be empty. An equation whose sides are the same is ignored, and so is a repeated one.
- An added rule counts against the budget even if a later rule makes it unnecessary, so a table can need a larger budget than its finished rules suggest.
- If simplifying the equations by each other leaves no disagreement, completion finishes even with a budget of 0.
- If both limits are reached at once, the one that's reported is `:added_rules`.
- Text isn't put in a Unicode normal form, so "é" as one code point and as two are different unless an equation joins them.
- Two orders are `==` if they were given the same alphabet and the same weights, however the weights were listed.
- A rule, an overlap, a mismatch or a refusal prints its strings as JSON strings.
- Loading checks every overlap of a text's rules before it accepts them, however long that takes, and has no limit of its own.
- A rule that a text lists twice is loaded once. A rule whose sides are the same is refused, since it makes nothing simpler.
- A text is refused if it repeats a field, has half a surrogate pair, or writes a weight as `2.0` or `1e1`. A weight that doesn't fit in an Int counts as the wrong shape. A byte-order mark at the start is skipped.
- If a text has several problems, the first of these is reported: its JSON or shape, its order, a rule that isn't simpler, a rule that another can rewrite, and an overlap.
