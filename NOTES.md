# Notes

## Open questions
- Is a name with no rules part of "any context-free grammar"? It's refused here, since it's nearly
  always a misspelling, which would silently keep part of the language out of every test. A name that
  is meant to derive nothing can be given the rule `a → a`.
- Do rules with thousands of names have to be fast? They give the right answers, but at the cost that
  README.md gives under Speed. Doing better means a new layout for the table of counts, and new proofs.

## What must always hold
1. The count of a size is exactly how many derivations have that size, even with empty, cyclic or
   ambiguous rules.
2. Every number below the count gives a valid derivation of the size that I asked for, and turning
   that back gives the same number. No derivation is left without a number.
3. If my bits are uniform, every derivation of the size is equally likely.
4. Shrinking always ends, with a valid derivation that still fails my test and is no larger.
5. Arithmetic on counts is exact, however large they get.
6. A size and a number that I saved name the same derivation for as long as my grammar is unchanged,
   in later versions of the package too.

## Other rules that a user would notice
- `sample` draws again when its bits give a number that's too large, and is refused after 128 such
  draws in a row. Random bits do that less than once in 2^128 calls, and stuck ones would hang it.
- `sample` asks for no bits when the size has just one derivation.
- `shrink` first asks the test about the derivation that it was given, and is refused if that passes.
  It may ask about the same candidate more than once.
- `fold` visits the rules from last to first, so children come before their parent, right to left.
- A name that can't be reached, or that derives nothing, is allowed. No derivation has size 0.
- Dividing a `Natural` by zero is the caller's mistake, and panics.
