// Counts, numbers, samples and shrinks the derivations of a context-free grammar.

pub module

// Every index, sum and `never` in the package has to be proved safe.
must only panic explicitly

import ./src/grammar
import ./src/natural
import ./src/numbering
import ./src/quota
import ./src/quota_numbering
import ./src/quotas
import ./src/refusal
import ./src/skeleton

pub type Symbol<Token: Owned> = grammar.Symbol<Token>
pub type Rule<Token: Owned> = grammar.Rule<Token>
pub type Grammar<Token: Owned> = grammar.Grammar<Token>
pub type Piece<Token: Owned, Value: Owned> = grammar.Piece<Token, Value>
pub type Derivation = skeleton.Derivation
pub type Numbering = numbering.Numbering
pub type Natural = natural.Natural
pub type Refusal = refusal.Refusal
pub type Quota = quota.Quota
pub type Quotas = quotas.Quotas
pub type QuotaNumbering = quota_numbering.QuotaNumbering
pub type QuotaRefusal = refusal.QuotaRefusal
pub type StandInRefusal = refusal.StandInRefusal
