# Notes

## Open questions
None.

## What must always hold
1. The count of a size is exactly how many derivations have that size, even with empty, cyclic or
   ambiguous rules.
2. Every number below the count gives a valid derivation of the size that I asked for, and turning
   that back gives the same number. No derivation is left without a number.
3. If my bits are uniform, every derivation of the size is equally likely.
4. Shrinking always ends, with a valid derivation that still fails my test and is no larger.
5. Arithmetic on counts is exact, however large they get.
6. A size and a number that I saved name the same derivation for as long as my grammar and quotas are
   unchanged, in later versions of the package too.
7. With quotas, a size's count is exactly how many derivations of that size meet them. Each has one
   number, which gives it back, and uniform bits make each equally likely.
8. No derivation that misses a quota is ever returned to me or shown to my test, and shrinking still
   ends with one that fails and is no larger.
9. With no stand-ins, shrinking gives the result that it gave before there were any, by the same calls
   of my test.
10. A stand-in is swapped in only if my test said that the derivation fails with it.
11. The order in which I list good stand-ins changes nothing.
12. Making the package faster changes no count, number or refusal, and no sample from the same bits.
    Shrinking keeps its result, by the same calls of my test in the same order.

## Other rules that a user would notice
- `sample` draws again when its bits give a number that's too large, and is refused after 128 such
  draws in a row. Random bits do that less than once in 2^128 calls, and stuck ones would hang it.
- `sample` asks for no bits when the size has just one derivation.
- `shrink` first asks the test about the derivation that it was given, and is refused if that passes.
  It may ask about the same candidate more than once.
- `fold` visits the rules from last to first, so children come before their parent, right to left.
- A name that can't be reached, or that derives nothing, is allowed. No derivation has size 0.
- Dividing a `Natural` by zero is the caller's mistake, and panics.
- A derivation meets a quota if it applies the quota's rules, all added together, from the least to
  the most times. A position listed twice counts once, and an invalid derivation meets no quotas.
- With quotas, the order is the one without them, with the others left out and the numbers closed up.
  Sampling takes no more draws when they're rare.
- `number` and `shrink` refuse a valid derivation that misses a quota, and name the first one missed
  and its uses. That comes before a size above `max_size`, and before any call of the test.
- Quotas that nothing meets are allowed, as is banning every rule of a name.
- Under quotas, a shrunk derivation may keep a clause that neither they nor the test need.
- Where shrinking puts in a name's smallest derivation, it's the smallest with no banned rule.
- A quota is refused if it has no rules, a position that the grammar lacks, or a least above its most.
  The first bad quota is named, for the first of those faults. If none is bad, they're refused when
  the product of one more than each most, or than the least if there's no most, is above 1,024.
- With stand-ins, shrinking runs as usual, and then makes one pass in the order that the rules are
  applied. It goes on after a subtree that already is its name's stand-in, with no call of the test,
  and after a swap that still fails. Otherwise it goes on inside. Nothing is shrunk again.
- A swap that would miss a quota, or be larger than the derivation that I gave, is skipped with no call
  of the test, and the pass goes on inside. It may be larger than what plain shrinking left.
- A stand-in is refused if it isn't one whole derivation of a name, or else if an earlier one has its
  name. The first bad one is named, before any other refusal and before any call of the test.
- A stand-in that uses a banned rule, or whose name is never reached, is allowed and never used.
