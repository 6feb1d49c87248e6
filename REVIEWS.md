# Reviews

## 2027-01-06, at f2bb0d7
I found no wrong answer and no panic, and one case of minutes of work where seconds would do.

### Bug: a quota that lists many rules makes shrinking and counting take minutes
The grammar is a text with a rule for each character: 0 `text → nothing`, 1 `text → char text`, and
2 + c `char → c`. The one quota is "at least one character of this class", whose cost is only 2.
Times are from `stet build`, with four jobs on four cores.

- **Shrinking.** Take the characters 0 to 65,535, and ask for one that isn't ASCII: rules 130 to
  65,537, with `least: 1`. Sample size 201 under that quota, with `random.new(1)`. The test fails on 16
  or more characters that include a surrogate (0xD800 to 0xDFFF). `grammar.shrink` takes 0.8 s and
  166,044 calls of the test. `quotas.shrink` gives the same result by 165,909 calls, so it should take
  about as long. It took **85 s**. If the test fails on more than 255 bytes of UTF-8 instead,
  `grammar.shrink` takes 7 s, and I stopped `quotas.shrink` after **nearly 9 minutes**.
- **Counting.** Take all 1,114,112 characters, and ask for one above 0xFFFF: rules 65,538 to 1,114,113,
  with `least: 1`. `Numbering(grammar, 21)` takes 0.44 s. README.md says that time grows with the
  square of the cost, so `QuotaNumbering(quotas, 21)` should take about 2 s. It took **203 s**.

It takes a very long list to hurt. With 4,096 characters, a shrink took 0.1 s, against 0.01 s without
the quota.

### For the owner to decide
NOTES.md or README.md names each of these, so I don't count them as bugs.
1. **Stand-ins do nothing for an input that's already shrunk** (the open question in NOTES.md). I took
   100 SQL queries of size 40 with a HAVING, a test that fails on HAVING, and the stand-in 44 54. From
   the original queries, no result had a NULL. From what `shrink` had made of them, all 100 did, as in
   the ticket's `SELECT * FROM t1 GROUP BY NULL HAVING NULL IS NULL`, and nothing says that a swap was
   skipped. The ticket's pass would give `… GROUP BY a HAVING a IS NULL`, but SPEC.md's "no larger"
   forbids it. So the reports that you already have can only be redone from their original queries.
2. **Shrinking repeats its questions,** which hurts if your test is slow. With `v → 1 | [ v ]`, an input
   nested 20,000 deep and a test that fails from depth 10,000, it made 133,649 calls about 10,006
   different derivations.
3. **Under quotas, a result can keep clauses that don't matter.** With the ticket's three SQL quotas and
   a test that always fails, over half of 100 samples of size 80 reached the smallest size, 25. The
   worst stopped at 41, with `GROUP BY CASE WHEN EXISTS ( … ) THEN NULL ELSE NULL END`.

### What I tried
All of it was from separate projects, which got the package by `stet add`.
- 4,000 generated grammars, with empty, cyclic and repeated rules, odd names and overlapping quotas,
  against a model written apart from the project's own. Every count agreed, as did the order, the number
  and `fold` of 57,377 derivations.
- 7,302 shrinks of those, with stand-ins in a shuffled order. The result and every call of the test were
  `shrink`'s followed by the pass in NOTES.md, and each call was valid and met the quotas.
- `Natural.parse` and printing, on each side of the powers of 2 and 10 up to the 399th, and on signs,
  spaces, leading zeros and digits that aren't ASCII.
- SQL up to size 2,000, a chain of 10,000 names, rules of 1,000 names, and nesting 40,000 deep.
- README.md's three examples, which print what it says, and a user's `stet release` and
  `stet prove deps`, which pass.

## 2027-01-06, at 6707484
A second review, of what the first left out. I found no wrong answer and no panic, and two cases in
which `grammar.shrink` takes minutes with no quota. Times are from `stet build`, with up to three jobs
on four cores.

### Bug 1: shrinking a text that has to stay long takes minutes
The grammar is the one above: 0 `text → nothing`, 1 `text → char text`, and 2 + c `char → c`. The test
fails on more than so many tokens, as a buffer overflow would. The inputs with 65,536 characters are
samples by `random.new(1)`, and the other is a list of `rng.below(256)`.

| Characters | Input's length | Fails above | Calls of the test | Time in the test | Time in all |
|-:|-:|-:|-:|-:|-:|
| 65,536 | 300 | 255 | 4,375 | 0.02 s | 36 s |
| 65,536 | 600 | 512 | 9,796 | 0.07 s | **122 s** |
| 65,536 | 1,100 | 1,024 | 21,570 | 0.3 s | **502 s** |
| 256 | 10,000 | 8,192 | 221,258 | 17 s | **164 s** |

The results are right: the shortest failing text, all of character 0. But the third should take
seconds. Counting and sampling it takes 1.6 s, and with 256 characters the same lengths give the same
result in 2.2 s, by 21,566 calls. README.md doesn't warn of this.

### Bug 2: shrinking takes minutes when a name has two very long rules
The grammar is a picture of n pixels: 0 `row → bit × n`, 1 `row → grey × n`, 2 and 3 `bit → 0 | 1`, and
4 to 6 `grey → 0 | 1 | 2`. The input is rule 1 and then n of `4 + rng.below(3)`, by `random.new(1)`. The
test fails on anything with a 2.

With n = 1,000 it takes 0.8 s, with 4,096 it takes **62 s**, and with 8,000 it takes **466 s**. The last
makes just 5,305 calls of the test, which take 0.3 s, so seconds would do. The result is right. Fewer
users will meet this one: README.md warns that very long rules are costly, but its figures are only for
counting, and this does none.

### For the owner to decide
1. **A 32-bit generator silently gives the same sample every time.** README.md asks for 64 uniform bits,
   but a closure that returns a u32 compiles with no warning. With README.md's sums and
   `() => u32.wrap(rng.next())`, all 1,000 samples of size 38 were `(1+(1+…))`, with no 2, out of
   1,704,034,304 derivations. Larger samples vary, so they look fine, but are still far from uniform.
   Even 63 bits, as in `rng.next() >> 1`, reached only 8 of the 16 derivations of size 8.
2. **A user's export to Python or Rust can't pass on a `Refusal`.** The row.stet in test/small_stack.sh
   builds here. In a project that got the package by `stet add`, `--lib python` and `--lib rust` refuse
   it as `not-exportable`: "It fails with a type that isn't pub, or that's in a private module."
   JavaScript and C build, and so does Python if the export catches the failure. Nothing promises this,
   and it may be the toolchain's doing.
3. **The limit on cost refuses quotas that would be cheap,** as README.md says it will. On the sums,
   "at most 1,024 pluses" is refused, though I only wanted size 8, and so is "at most 10" listed three
   times. It's `Quotas` that refuses, so the limit also stops a user who only wants to shrink.
4. **A long rule is costly even where it can't be used,** as README.md also says. With a rule of 16,000
   names, `Numbering(grammar, 10)` took 9 s and 2 GB.

### What I tried
All of it was from a separate project, which got the package by `stet add`.
- Native, JavaScript and Wasm builds of one caller. They gave the same counts, 200 samples and their
  numbers, and 100 shrinks with quotas and a stand-in, on SQL at size 100.
- 20,000 pairs of `Natural`s of up to 448 bits, made mostly of words at the edges of 32, 53, 63 and 64
  bits. In all three builds, their arithmetic and digits agree with Python's.
- 6,200 SQL shrinks with a known answer: 100 for each rule, with a test that fails on that rule. 5,369
  reached the smallest size that has the rule, and the worst were 10 rules above it.
- Saving a number, a derivation, quotas and rules in a user's record, as JSON and as bytes.
- A test that fails with its own error at each of its 55 calls in turn, a test that itself shrinks and
  numbers, and 64 tasks that share a `Numbering`.
- Costs of 1,024 and 1,025, a least, a most and a position of 2^56, 5,000 quotas, a ban on every rule,
  a `max_size` of 0, and tokens that are NaN or none.
