// Grammars for the other tests.
import derivations { Derivation, Grammar, Rule, Symbol }

// Reads rules such as "S=(S)S", in which capital letters are names. S is the start.
pub fn grammar_of(lines: [Str]) -> Grammar<Char> {
  Grammar("S", lines.map(line => Rule(line[..1], line[2..].char_list().map(symbol_of))))
}

fn symbol_of(letter: Char) -> Symbol<Char> {
  if letter is 'A'..='Z' { :name("{letter}") } else { :token(letter) }
}

pub fn brackets() -> Grammar<Char> { grammar_of(["S=", "S=(S)S"]) }

pub fn arithmetic() -> Grammar<Char> {
  grammar_of(["S=T", "S=S+T", "T=F", "T=T*F", "F=1", "F=2", "F=3", "F=(S)"])
}

pub fn spelling(grammar: Grammar<Char>, derivation: Derivation) -> Text {
  grammar.tokens(derivation).map(letter => "{letter}").join("")
}
