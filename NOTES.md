# Notes

## Open questions
- Is a name with no rules part of "any context-free grammar"? It's refused here, since it's nearly
  always a misspelling, which would silently keep part of the language out of every test. A name that
  is meant to derive nothing can be given the rule `a → a`.

## What must always hold
1. The count of a size is exactly how many derivations have that size, even with empty, cyclic or
   ambiguous rules.
2. Every number below the count gives a valid derivation of the size that I asked for, and turning
   that back gives the same number. No derivation is left without a number.
3. If my bits are uniform, every derivation of the size is equally likely.
4. Shrinking always ends, with a valid derivation that still fails my test and is no larger.
5. Arithmetic on counts is exact, however large they get.
