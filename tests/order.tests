// Users save a size and a number to replay a failure, so the order must never change. If one of
// these fails, their saved numbers would name other derivations.
import derivations { Derivation, Natural, Numbering, Rule }
import random
import ./grammars { Sketches, brackets, grammar_of, roomy, spelling }
import ./slow

test "the five ways to nest three pairs of brackets keep their order" {
  numbering = Numbering(brackets(), 7)
  spellings = List.filled_by(5, n => spelling(brackets(), numbering.derivation(7, Natural(u64(n)))))
  expect spellings == ["()()()", "()(())", "(()())", "((()))", "(())()"]
}

test "a size that a child can't have still takes its turn" {
  grammar = grammar_of(["S=A,A,A", "A=", "A=xA"])
  numbering = Numbering(grammar, 7)
  spellings = List.filled_by(10, n => spelling(grammar, numbering.derivation(7, Natural(u64(n)))))

  // The first child's sizes go 1, 2, 4, 3, since 5 would leave too little for the other two.
  expect spellings.join(" ") == ",,xxx ,xxx, ,x,xx ,xx,x x,,xx x,xx, x,x,x xxx,, xx,,x xx,x,"
}

fn expect_in_order(numbering: Numbering, rules: [Rule<Char>], all: [slow.Found]) {
  in_order = all.map(found => found.derivation).sorted_by(each => slow.sort_key(rules, each))
  for number, derivation in in_order {
    expect numbering.derivation(derivation.size(), Natural(u64(number))) == derivation
    expect numbering.number(derivation) == Natural(u64(number))
  }
}

test "numbers follow the README's order in cyclic and ambiguous grammars" (sketches: Sketches) {
  grammar = sketches.grammar()
  numbering = Numbering(grammar, 5)
  for size in 0..=5 {
    expect_in_order(numbering, grammar.rules, slow.enumerate(grammar.rules, size))
  }
}

test "numbers follow the README's order in grammars with long rules" (seed: u32) {
  grammar = roomy(seed)
  sizes = slow.enumerate_sizes(grammar.rules)
  numbering = Numbering(grammar, sizes.size - 1)
  for all in sizes { expect_in_order(numbering, grammar.rules, all) }
}

test "numbers follow the README's order at sizes that can't be enumerated" (seed: u32) {
  grammar = roomy(seed)
  numbering = Numbering(grammar, 60)
  var rng = random.new(seed)
  for size in numbering.sizes().last_items(2) {
    // Each step is smaller than the last, so the pairs first differ ever deeper in the tree.
    derivation = numbering.sample(size, () => rng.next())
    var step = numbering.count(size)
    while not step.is_zero() {
      if numbering.number(derivation).minus(step) is some(earlier) {
        expect slow.sort_key(grammar.rules, numbering.derivation(size, earlier))
          < slow.sort_key(grammar.rules, derivation)
      }

      step = step.divided_by(Natural(16)).0
    }
  }
}

fn saved(size: Size, digits: Str) -> Text {
  grammar =
    grammar_of(["S=AbSAB", "A=a", "S=s", "B=", "A=(SA)", "S=[BAB]", "B=B!", "A=BSSBA", "B=<A>"])

  number = Natural.parse(digits) else panic("these are digits")
  spelling(grammar, Numbering(grammar, size).derivation(size, number))
}

// A separate program, which shares no code with this package, worked these out.
test saved {
  12, "119"                     => "ab[a<a>!!]a!"
  12, "476"                     => "[([a]a)<a>!!]"
  12, "714"                     => "[!!!!!!!a<a>]"
  30, "3516293136"              => "([a]a)bsabsas!a<(abs(sa)!a)>"
  30, "8790732840"              => "[<a>(ab[a<a>!]a([([<a>a<a>]a)]a))!!]"
  60, "0"                       => "absa!!!!!!!!!!!!!!!!!!!!!!!!!!!!!!!!!!!!!!!!!!!!!!!!!!!!!!!"
  60, "5182427223533939696040"  => "ab[!(sa)](sa)<([<a>(sa)<a>!]<(s(sa))>![(sa)][!<a>!!!ss(sa)]!a)>!!!!"
  60, "15547281670601819088120" => "[a<!s[a]<a>!!!([<a>[a][a<a>!]!(ab[a!]a<a>a)<(s!ssa)>!]a)>!]"
  60, "31094563341203638176240" => "[<a>!!([ss<a>!ss<s[!!(ab[!!!a<([a]a)>!!]aa)]!!a>a<a>](sa))]"
  60, "36276990564737577872280" => "[<<<(s(sa))>ss<a>!a>[<a>!a<a>][a]<a>a><ssa>[a]sa<<(s(sa))>ss<a>!a>]"
}
