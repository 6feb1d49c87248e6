# Notes

## Open questions
None.

## What must always hold
Under quotas, the derivations in rules 1 to 4 are just those that meet them. No derivation that
misses a quota is ever returned to me or shown to my test.

1. The count of a size is exactly how many derivations have that size, even with empty, cyclic or
   ambiguous rules. Arithmetic on counts is exact, however large they get.
2. Every number below the count gives a valid derivation of the size that I asked for, and turning
   that back gives the same number. No derivation is left without a number.
3. If my bits are uniform, every derivation of the size is equally likely.
4. Shrinking always ends, with a valid derivation that still fails my test and is no larger.
5. A stand-in is swapped in only if my test said that the derivation fails with it. The order in which
   I list good stand-ins changes nothing. An empty list adds nothing, so its result and its calls of my
   test are those of plain shrinking.
6. For as long as my grammar and quotas are unchanged, my answers stay the same, in later versions of
   the package too. A size and a number name the same derivation, counts and refusals are the same, and
   the same bits give the same sample. Shrinking gives the same result, by the same calls of my test in
   the same order.

## Other rules that a user would notice
- A name that can't be reached, or that derives nothing, is allowed. No derivation has size 0.
- `fold` visits the rules from last to first, so children come before their parent, right to left.
- `sample` asks for no bits when the size has just one derivation.
- `shrink` first asks the test about the derivation that it was given. It may ask about the same
  candidate more than once.
- If several quotas are bad, the first is named, for its first fault in this order: no rules, a position
  that the grammar lacks, a least above its most. Their cost is looked at only if none is bad.
- When `number` or `shrink` refuses a valid derivation that misses a quota, it names the first one
  missed and its uses. That comes before a size above `max_size`, and before any call of the test.
- Under quotas, a shrunk derivation may keep a clause that neither they nor the test need.
- A stand-in that uses a banned rule, or whose name is never reached, is allowed and never used.
