// Grammars for the other tests.
import derivations { Derivation, Grammar, Quota, Rule, Symbol }
import random

// Reads rules such as "S=(S)S", in which capital letters are names. S is the start.
pub fn grammar_of(lines: [Str]) -> Grammar<Char> {
  Grammar("S", lines.map(line => Rule(line[..1], line[2..].char_list().map(symbol_of))))
}

fn symbol_of(letter: Char) -> Symbol<Char> {
  if letter is 'A'..='Z' { :name("{letter}") } else { :token(letter) }
}

pub fn brackets() -> Grammar<Char> { grammar_of(["S=", "S=(S)S"]) }

pub fn arithmetic() -> Grammar<Char> {
  grammar_of(["S=T", "S=S+T", "T=F", "T=T*F", "F=1", "F=2", "F=3", "F=(S)"])
}

// README.md's grammar.
pub fn sums() -> Grammar<Char> { grammar_of(["S=D", "S=(S+S)", "D=1", "D=2"]) }

// Rule 2 + c is for the character c.
pub fn texts(characters: Size) -> Grammar<Size> {
  var rules: List<Rule<Size>> = [Rule("text", []), Rule("text", [:name("char"), :name("text")])]
  for character in 0..characters { rules.push(Rule("char", [:token(character)])) }
  Grammar("text", rules)
}

pub fn spelling(grammar: Grammar<Char>, derivation: Derivation) -> Text {
  grammar.tokens(derivation).map(letter => "{letter}").join("")
}

// With so few names, generated grammars are often cyclic or ambiguous, repeat a rule, or have a
// name that derives nothing or is never reached.
pub type Name = s | a | b
pub type Sketch = empty | token | one(Name) | two(Name, Name) | three(Name, Name, Name)
pub data Sketches { s: (Sketch, Sketch), a: Sketch, b: Sketch, more: [(Name, Sketch); 3] }

pub fn Sketches.grammar(self) -> Grammar<Char> {
  all = [(Name.a, @a), (Name.s, @s.0), (Name.b, @b), (Name.s, @s.1)].list() + @more
  grammar_of(all.map(((name, sketch)) => "{name}=".upper_ascii() + body_of(sketch)).map(x => x[..]))
}

fn body_of(sketch: Sketch) -> Text {
  match sketch {
    :empty => ""
    :token => "x"
    :one(only) => "{only}".upper_ascii()
    :two(left, right) => "{left}+{right}".upper_ascii()
    :three(left, middle, right) => "({left}{middle},{right})".upper_ascii()
  }
}

// Some of these differ only in case, in a space or in how an accent is written.
const odd_names: List<Text> = ["S", "s", "", " ", "S ", "SS", "\u{e9}", "e\u{301}", "0", "00"]

// A grammar with up to 10 names and 30 rules, in any order, and up to 7 names in a rule. No two of
// its tokens are the same, so one that's out of place changes the spelling.
pub fn roomy(seed: u32) -> Grammar<Char> {
  var rng = random.new(seed), rules = List<Rule<Char>>(), letter: u32 = 0x100
  names = odd_names[..1 + rng.below(odd_names.size)]
  for name in names {
    // Each name has a rule with no names, so that the long rules are used at small sizes.
    for children in [0, rng.below(4), rng.below(8)][..2 + rng.below(2)] {
      var symbols = List<Symbol<Char>>.filled_by(children, _ => :name(names[rng.below(names.size)]))
      for _ in 0..rng.below(4) {
        letter += 1
        symbols.push(:token(Char.of(letter) else panic("these are all letters")))
      }

      rng.shuffle(edit symbols)
      rules.push(Rule(name, symbols))
    }
  }

  rng.shuffle(edit rules)
  Grammar("S", rules)
}

// Up to 4 quotas of every kind, which may share rules and list one twice.
pub fn quotas_for(grammar: Grammar<Char>, seed: u32) -> List<Quota> {
  var rng = random.new(seed)
  List.filled_by(rng.below(5), _ => {
    rules = List<Size>.filled_by(1 + rng.below(4), _ => rng.below(grammar.rules.size))
    least = if rng.chance(0.5) { 0 } else { 1 + rng.below(2) }
    Quota { rules, least, most: if rng.chance(0.6) { least + rng.below(3) } else { none } }
  })
}
