# derivations
This Stet package turns random bits into test inputs. You give it a context-free grammar over your own token type, and it returns inputs of the size that you choose, each as likely as any other. When one breaks your program, it shrinks that input to a small one that still does. Use it to fuzz a parser, or to deal out puzzles.

An input is a *derivation*, which is the list of rules that were applied to make it. Its *size* is how many rules it applies, so each size has a finite count, even if rules are empty or cyclic. The package counts the derivations of each size and numbers them, so a random number picks a random derivation. It uses no ports, so you bring the random bits.

## Start here
Add the package to your project with `stet add PATH/TO/THIS/FOLDER local/derivations`. Then save this program as example.stet, and run it with `stet run example.stet`. It counts some sums, samples them until one breaks a parser, and shrinks that one. The comments show what it prints.

```stet
import local/derivations { Grammar, Natural, Numbering, Rule }
import random

fn main() {
  // sum → digit | (sum + sum), and digit → 1 | 2. Here a token is a Text.
  grammar = Grammar<Text>.new("sum", [
    Rule("sum", [:name("digit")]),
    Rule("sum", [:token("("), :name("sum"), :token("+"), :name("sum"), :token(")")]),
    Rule("digit", [:token("1")]),
    Rule("digit", [:token("2")]),
  ])

  // This does all of the counting, so make it once and keep it.
  numbering = Numbering(grammar, max_size: 50)
  Console.print("{numbering.sizes()[..4]}")  // [2, 5, 8, 11]
  Console.print("{numbering.count(8)}")  // 16

  fifth = numbering.derivation(8, Natural(5))
  Console.print(grammar.tokens(fifth).join(""))  // (2+(1+2))
  Console.print("{numbering.number(fifth)}")  // 5

  var rng = random.new(1)
  for _ in 0..100 {
    input = numbering.sample(50, () => rng.next())
    if breaks_parser(grammar.tokens(input)) {
      shrunk = grammar.shrink(input, next => breaks_parser(grammar.tokens(next)))
      Console.print(grammar.tokens(shrunk).join(""))  // (1+2)
      return
    }
  }
}

// Your own test goes here.
fn breaks_parser(tokens: [Text]) -> Bool { tokens.join("").contains("1+2") }
```
demo/main.stet is a longer program, with a token type of its own. It deals arithmetic puzzles, works out their answers with `fold`, and finds the bug in a calculator.

## Random bits
**All 64 bits of each word that you give `sample` must be uniform.** A narrower generator compiles, and `sample` can't tell that from bad luck, so it silently gives bad samples.
- **With 32 bits,** the high half of each word is 0. If a size has up to 2^32 derivations, every sample is the same one, number 0. With more, the samples vary and may look fine, but nearly all derivations never come up.
- **With 63 bits,** as from a signed integer that's never negative, some derivations never come up. The sums above reach only 8 of their 16 of size 8.

If your generator gives 32 bits, join two draws for each word:

```stet
import local/derivations { Derivation, Grammar, Numbering, Rule }
import random

fn main() {
  grammar = Grammar<Text>.new("sum", [
    Rule("sum", [:name("digit")]),
    Rule("sum", [:token("("), :name("sum"), :token("+"), :name("sum"), :token(")")]),
    Rule("digit", [:token("1")]),
    Rule("digit", [:token("2")]),
  ])

  numbering = Numbering(grammar, max_size: 8)
  var rng = random.new(1), seen = Set<Derivation>()
  for _ in 0..1000 { seen.add(numbering.sample(8, () => next_64(edit rng))) }
  Console.print("{seen.size} of {numbering.count(8)}")  // 16 of 16
}

fn next_64(edit rng: random.Rng) -> u64 {
  high = u64(next_32(edit rng))
  low = u64(next_32(edit rng))
  (high << 32) | low
}

// Your own 32-bit generator goes here.
fn next_32(edit rng: random.Rng) -> u32 { u32.wrap(rng.next()) }
```

## Numbers and their order
A size and a number name the same derivation for as long as the grammar and any quotas are unchanged, so you can save the two to replay a failure.

Derivations of a size are ordered by their first rule, as you listed them. Then come the size of that rule's leftmost child, that child's own number, and the other children in the same way. If a child and those to its right have n rules between them, its sizes go 1, n − 1, 2, n − 2 and so on, and a size with no derivations is passed over.

Samples are uniform over derivations, and not over strings. An ambiguous grammar favors the strings that have several parses, and a rule that's written twice counts twice.

## Shrinking
Shrinking tries three moves on each subtree of a derivation:
- It puts in the smallest derivation of the subtree's name.
- It puts in a subtree of the same name that's 1, 2, 4, 8… repeats of that name further down.
- It puts in another rule for the name, which keeps what children it can.

It stops when no move gives a simpler derivation that still fails your test, though a smaller one may exist. Fewer rules are simpler. Of two derivations with the same size, the simpler is the one whose rules' positions add up to less. Those are positions in the whole list, so put the simplest rules early in it, and not just first among their name's.

## Quotas
Quotas aim the samples at the rules that you care about, and keep them uniform. A quota has some `rules`, given by position from 0, a `least`, and optionally a `most`. A derivation *meets* it if it applies those rules, all added together, from `least` to `most` times. A position listed twice counts once, and a `most` of 0 bans the rules. Give any number of quotas. They may share rules, and a derivation must meet them all.

```stet
import local/derivations { Grammar, Natural, Quota, QuotaNumbering, Quotas, Rule }
import random

fn main() {
  grammar = Grammar<Text>.new("sum", [
    Rule("sum", [:name("digit")]),
    Rule("sum", [:token("("), :name("sum"), :token("+"), :name("sum"), :token(")")]),
    Rule("digit", [:token("1")]),
    Rule("digit", [:token("2")]),
  ])

  // At least one +, and exactly one 2.
  quotas = Quotas(grammar, [Quota { rules: [1], least: 1 }, Quota { rules: [3], least: 1, most: 1 }])
  numbering = QuotaNumbering(quotas, max_size: 50)
  Console.print("{numbering.sizes()[..3]}")  // [5, 8, 11]
  Console.print("{numbering.count(8)}")  // 6
  Console.print(grammar.tokens(numbering.derivation(8, Natural(5))).join(""))  // ((2+1)+1)

  var rng = random.new(1)
  input = numbering.sample(50, () => rng.next())
  Console.print("{quotas.are_met_by(input)}")  // true

  // This test always fails, so only the quotas hold shrinking back.
  Console.print(grammar.tokens(quotas.shrink(input, _ => true)).join(""))  // (2+1)
}
```
- **They're ordinary derivations** of your grammar, so you can spell them, fold them and number them without quotas.
- **The order** is the one without quotas, with the others left out and the numbers closed up. So quotas that exclude nothing change no number, and no sample from the same bits. A sample takes no more draws when they're rare.
- **Shrinking keeps to them.** It skips a move that would miss a quota, and a name's smallest derivation is the smallest with no banned rule.
- **Quotas that nothing meets** are allowed, and leave sizes empty.
- **Their cost** is the product, over the quotas, of one more than the `most`, or than the `least` if there's no `most`. So "at least once" doubles it, and a ban is free. A cost above 1,024 is refused. Speed, below, says what the cost does to the time.

## Stand-ins
Shrinking fills whatever doesn't matter with a name's smallest derivation. If that's misleading, as NULL is in a bug report, give a *stand-in* for the name. It's one whole derivation of any name, and its name is that of its first rule. Give any number, one to a name, in any order.

```stet
import local/derivations { Derivation, Grammar, Rule }

fn main() {
  grammar = Grammar<Text>.new("e", [
    Rule("e", [:name("atom")]),  // 0
    Rule("e", [:token("("), :name("e"), :token("+"), :name("e"), :token(")")]),  // 1
    Rule("atom", [:token("NULL")]),  // 2
    Rule("atom", [:name("column")]),  // 3
    Rule("column", [:token("a")]),  // 4
    Rule("column", [:token("b")]),  // 5
  ])

  input = Derivation { rules: [1, 0, 3, 5, 1, 0, 2, 0, 3, 5] }  // (b+(NULL+b))
  shrunk = grammar.shrink(input, next => grammar.tokens(next).has("+"))
  Console.print(grammar.tokens(shrunk).join(""))  // (NULL+NULL)

  column_a = Derivation { rules: [3, 4] }  // atom → column → a
  filled = grammar.shrink_with_stand_ins(input, [column_a], next => grammar.tokens(next).has("+"))
  Console.print(grammar.tokens(filled).join(""))  // (a+a)
}
```
- **Shrinking runs as usual, and then makes one pass** over its result, in the order that the rules are applied. At each subtree whose name has a stand-in, it asks your test about the derivation with the stand-in in that place. If that still fails, it keeps the swap and goes on after it, and otherwise it goes on inside the subtree. A subtree that already is the stand-in is passed over with no call. Nothing is shrunk again.
- **The result is never larger than what you gave,** though it may be larger than what `shrink` returns. A swap that would make it so is skipped without asking your test, and the pass goes on inside the subtree. So an input that's already tiny can keep a NULL that doesn't matter: `(NULL+NULL)` has no room for an `a`.
- **With quotas,** call `quotas.shrink_with_stand_ins`. A swap that would miss one is skipped in the same way.

## The calls
| Call | What it does |
|-|-|
| `Grammar(start, rules)` | Makes a grammar. It refuses a name that has no rule. |
| `grammar.tokens(derivation)` | Returns the string that a derivation spells. |
| `grammar.fold(derivation, combine)` | Builds a value from the leaves up, such as your own syntax tree. `combine` gets each rule and its pieces, which are tokens and the children's values. |
| `grammar.is_valid(derivation)` | Says whether it's a whole derivation from the start name. |
| `grammar.shrink(derivation, still_fails)` | Returns a derivation that still fails and is no larger. A smaller one may exist. |
| `grammar.shrink_with_stand_ins(derivation, stand_ins, still_fails)` | Shrinks, and then swaps in the stand-ins. Before anything else, it refuses the first one that isn't a whole derivation of a name, or has the name of an earlier one. |
| `Numbering(grammar, max_size)` | Counts every size up to `max_size`. The calls below refuse a larger size. |
| `numbering.count(size)` | Returns how many derivations have the size. |
| `numbering.sizes()` | Lists the sizes that have any. Many grammars skip some. |
| `numbering.derivation(size, number)` | Returns the derivation with a number, from 0 to the count less one. |
| `numbering.number(derivation)` | Returns a derivation's number among those of its size. |
| `numbering.sample(size, next_word)` | Returns a uniform derivation, if each call of `next_word` gives 64 uniform bits. See Random bits. |
| `Quotas(grammar, list)` | Checks some quotas. It refuses one that has no rules, a position that the grammar lacks, or a `least` above its `most`, and a cost above 1,024. |
| `quotas.are_met_by(derivation)` | Says whether it's valid and meets them all. |
| `quotas.shrink(derivation, still_fails)` | Shrinks without counting, and shows your test only derivations that meet the quotas. It refuses a start that misses one. |
| `quotas.shrink_with_stand_ins(derivation, stand_ins, still_fails)` | Does the same with stand-ins. |
| `QuotaNumbering(quotas, max_size)` | Has the five calls of a `Numbering`, for just the derivations that meet the quotas. Its `number` refuses one that misses. |

A call that's refused fails with a `Refusal`, with a `QuotaRefusal` if a quota is bad or missed, or with a `StandInRefusal` if a stand-in is bad. Each prints as a sentence. A failure of your own closure is passed on. If you build a library for another language, its exports can fail with any of the three, and the host gets the refusal and its sentence. They can also take and return a `Derivation` or a `Quota`.

A `Derivation` has one field, `rules`, which lists the positions of the rules that it applies, each to the leftmost name that's left. Counts and numbers are `Natural`s, of any size. Make one with `Natural(5)`, `Natural.parse("123")` or `Natural.from_words`. It prints in decimal, and has `to_u64`, `is_zero`, `is_below`, `bit_width`, `plus`, `minus`, `times` and `divided_by`.

## Speed
Counting is done once, when you make a numbering, and samples are then quick. These times are for one core, and were up to twice as long when the machine was busy. The scripts in test/ print them.

| Grammar | Quotas | Their cost | Size | Counting | One sample |
|-|-|-:|-:|-:|-:|
| Arithmetic, 7 rules | None | | 100 | 0.2 ms | 13 µs |
| Arithmetic, 7 rules | None | | 2,000 | 0.9 s | 1.1 ms |
| 1,000 rules | None | | 200 | 0.6 s | 73 µs |
| SQL, 62 rules | A JOIN, an EXISTS, at most 4 operators | 20 | 100 | 0.1 s | 0.2 ms |
| SQL, 62 rules | Ten rules, each at least once | 1,024 | 70 | 1 s | 7 ms |
| Texts, with a rule for each of 65,536 characters | At least one that isn't ASCII | 2 | 201 | 0.2 s | 5 ms |

- **Large sizes are costly.** Doubling `max_size` makes counting 4 to 16 times slower, since there are more products and the numbers are longer.
- **Very long rules are costly.** Counting far enough to use a rule with 500 names takes 0.5 s, and one with 2,000 names takes 30 s. Memory grows with the square of a rule's length even if `max_size` is too small to use it, to 2 GB for 16,000 names. Tokens cost nothing here.
- **Quotas take memory in proportion to their cost, and time in proportion to its square,** at worst. How many rules a quota lists makes little difference. But if they're scattered, such as every second character, a sample takes up to three times as long as with no quota.
- **Shrinking's time follows the number of calls of your test, times the derivation's size.** Shrinking a text of 1,100 characters that has to stay above 1,024 takes 21,570 calls and 70 ms. For one of 10,000 that has to stay above 8,192, it takes 221,258 calls and 6 s. Stand-ins add at most one call for each rule of the shrunk derivation.
- **Moves that never reach your test can still add up.** If a name has many rules that all have different children, each is looked at wherever the name is used. A very long rule can take the square of its length there, if its moves repeat each other or miss a quota.

## What's proved
These hold for every grammar, size and number. proved.stet states the main ones on the calls above, with Int as the token type, since none of this code looks at a token. A derivation is *valid* if each of its rules, as you wrote it, replaces the leftmost name, and only tokens are left at the end.
- **Grammars.** A grammar is refused exactly when a name has no rule. `is_valid`, `tokens` and `fold` accept exactly the valid derivations, and `tokens` returns the tokens that are left.
- **Numbers.** Every number below a size's count gives a valid derivation of that size, and turning it back gives the same number.
- **Counts.** Every valid derivation up to `max_size` has a number below its size's count, which gives that derivation back. So the count is exactly how many there are, and `sizes` lists just the sizes that have any.
- **Samples.** A sample is a valid derivation of the size that you asked for. Uniform bits favor none, since each derivation comes from equally many of the sequences of bits that you could give. If a size up to `max_size` has derivations, a sample is refused only when 128 draws in a row give a number that's too large, and fewer than half of all possible draws do. The step from counting sequences to probability is ordinary reasoning, which the prover doesn't see.
- **Shrinking** ends whatever your test answers, and only shows it valid derivations. The result is valid and no larger than what you gave, and your test said that it fails. It refuses only a derivation that's invalid or passes your test.
- **Quotas** are refused exactly when one is bad or their cost is above 1,024, and `are_met_by` accepts exactly the valid derivations that meet them all. Numbers, Counts, Samples and Shrinking above all hold under quotas, with "valid and meets the quotas" in place of "valid". So a derivation that misses a quota is never returned or shown to your test, and `number` refuses it.
- **Stand-ins.** A list with a bad stand-in is always refused, before your test is called. With a good list, all that's said of Shrinking above holds, with quotas or without. Two more rules are proved just for the pass that follows shrinking: an empty list changes nothing and adds no call of your test, and the order of the list doesn't matter. That `shrink_with_stand_ins` is exactly `shrink` followed by that pass is only tested.
- **Arithmetic.** `Natural`'s `is_below`, `plus`, `minus`, `times`, `divided_by`, `bit_width` and `to_u64` are exact.
- **No call panics or runs forever,** unless you divide a `Natural` by zero. The stack that a call needs has a fixed limit, however long a rule or deep a derivation is.

The proofs assume that your closures return an answer, that memory doesn't run out, that your thread has that much stack left, and that Stet's own library does what it claims.

`stet add` warns of 2 guards that could panic and 8 loops that may not end. The proofs above rule those out, and `stet prove deps` checks them in your project. Your own release proves a few of them again, for your token type.

## What's only tested
- **The order of the numbers** is compared with a slow model on generated grammars, which have up to 10 names, 30 rules and 7 names in a rule. It's also compared with saved numbers of up to 23 digits.
- **The order under quotas** is compared with the slow model, with the numbers without quotas, and with one saved number of 36 digits. So it's only tested that quotas which exclude nothing change nothing.
- **What `fold` passes to your closure** is tested, as are the order of its calls and the value that it returns.
- **How far shrinking gets** is checked on generated grammars, as is that a ban doesn't stall it. The proofs would allow it to return what it was given. Its result, and every call of your test in order, are compared with a slow model.
- **Where stand-ins are swapped in,** in what order, and that a swap is kept only if your test fails with it, are compared with `shrink` followed by a slow model. The proofs cover your test's answer just for the final result.
- **The times** are only measured. Shrinking, and counting and sampling under quotas, are timed on generated grammars with very many rules or very long ones.
- **The digits that a `Natural` prints and reads** are compared with Stet's own big numbers.
- **Which refusal you get,** and what it names, are tested. So is that a failure of your own closure is passed on.
