// Counts, numbers, samples and shrinks the derivations of a context-free grammar.

pub module

import ./src/natural

pub type Natural = natural.Natural
