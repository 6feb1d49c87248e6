# Reviews

## 2027-01-06, at f2bb0d7
I found no wrong answer and no panic, and one case of minutes of work where seconds would do.

### Bug: a quota that lists many rules makes shrinking and counting take minutes
The grammar is a text with a rule for each character: 0 `text → nothing`, 1 `text → char text`, and
2 + c `char → c`. The one quota is "at least one character of this class", whose cost is only 2.
Times are from `stet build`, with four jobs on four cores.

- **Shrinking.** Take the characters 0 to 65,535, and ask for one that isn't ASCII: rules 130 to
  65,537, with `least: 1`. Sample size 201 under that quota, with `random.new(1)`. The test fails on 16
  or more characters that include a surrogate (0xD800 to 0xDFFF). `grammar.shrink` takes 0.8 s and
  166,044 calls of the test. `quotas.shrink` gives the same result by 165,909 calls, so it should take
  about as long. It took **85 s**. If the test fails on more than 255 bytes of UTF-8 instead,
  `grammar.shrink` takes 7 s, and I stopped `quotas.shrink` after **nearly 9 minutes**.
- **Counting.** Take all 1,114,112 characters, and ask for one above 0xFFFF: rules 65,538 to 1,114,113,
  with `least: 1`. `Numbering(grammar, 21)` takes 0.44 s. README.md says that time grows with the
  square of the cost, so `QuotaNumbering(quotas, 21)` should take about 2 s. It took **203 s**.

It takes a very long list to hurt. With 4,096 characters, a shrink took 0.1 s, against 0.01 s without
the quota.

### For the owner to decide
NOTES.md or README.md names each of these, so I don't count them as bugs.
1. **Stand-ins do nothing for an input that's already shrunk** (the open question in NOTES.md). I took
   100 SQL queries of size 40 with a HAVING, a test that fails on HAVING, and the stand-in 44 54. From
   the original queries, no result had a NULL. From what `shrink` had made of them, all 100 did, as in
   the ticket's `SELECT * FROM t1 GROUP BY NULL HAVING NULL IS NULL`, and nothing says that a swap was
   skipped. The ticket's pass would give `… GROUP BY a HAVING a IS NULL`, but SPEC.md's "no larger"
   forbids it. So the reports that you already have can only be redone from their original queries.
2. **Shrinking repeats its questions,** which hurts if your test is slow. With `v → 1 | [ v ]`, an input
   nested 20,000 deep and a test that fails from depth 10,000, it made 133,649 calls about 10,006
   different derivations.
3. **Under quotas, a result can keep clauses that don't matter.** With the ticket's three SQL quotas and
   a test that always fails, over half of 100 samples of size 80 reached the smallest size, 25. The
   worst stopped at 41, with `GROUP BY CASE WHEN EXISTS ( … ) THEN NULL ELSE NULL END`.

### What I tried
All of it was from separate projects, which got the package by `stet add`.
- 4,000 generated grammars, with empty, cyclic and repeated rules, odd names and overlapping quotas,
  against a model written apart from the project's own. Every count agreed, as did the order, the number
  and `fold` of 57,377 derivations.
- 7,302 shrinks of those, with stand-ins in a shuffled order. The result and every call of the test were
  `shrink`'s followed by the pass in NOTES.md, and each call was valid and met the quotas.
- `Natural.parse` and printing, on each side of the powers of 2 and 10 up to the 399th, and on signs,
  spaces, leading zeros and digits that aren't ASCII.
- SQL up to size 2,000, a chain of 10,000 names, rules of 1,000 names, and nesting 40,000 deep.
- README.md's three examples, which print what it says, and a user's `stet release` and
  `stet prove deps`, which pass.
