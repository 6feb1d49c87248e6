// Times the package on texts and pictures, whose grammars have very many rules or very long ones.
import derivations { Derivation, Grammar, Rule, Symbol }

const limit = 20s

fn check(holds: Bool, rule: Str) {
  if not holds { panic("it isn't true that {rule}") }
}

// Rule 2 + c is for the character c.
fn texts(characters: Size) -> Grammar<Size> {
  var rules: List<Rule<Size>> = [Rule("text", []), Rule("text", [:name("char"), :name("text")])]
  for character in 0..characters { rules.push(Rule("char", [:token(character)])) }
  Grammar("text", rules)
}

fn text_of(characters: [Size]) -> Derivation {
  var rules = List<Size>()
  for character in characters { rules.extend([1, 2 + character]) }
  Derivation { rules: rules + [0] }
}

fn mixed(length: Size, characters: Size) -> List<Size> {
  List.filled_by(length, at => (40_503 * at + 1) % characters)
}

fn names(count: Size, name: Str) -> List<Symbol<Size>> { List.filled(count, :name(name)) }

// Rules 4 to 6 are for the greys 0 to 2.
fn pictures(first_row: List<Symbol<Size>>, pixels: Size) -> Grammar<Size> {
  var rules = [Rule("row", first_row), Rule("row", names(pixels, "grey"))].list()
  for bit in 0..2 { rules.push(Rule("bit", [:token(bit)])) }
  for grey in 0..3 { rules.push(Rule("grey", [:token(grey)])) }
  Grammar("row", rules)
}

fn picture_of(pixels: Size, grey_at: fn(Size) -> Size) -> Derivation {
  Derivation { rules: [Size(1)] + List<Size>.filled_by(pixels, at => 4 + grey_at(at)) }
}

// One run, which has to keep to the limit apart from the time in the user's test.
type Run { title: Text, start: MonotonicTime, in_test: Duration = 0s, calls: Int = 0 }

fn Run.new(title: Str) -> Run { Run { title, start: Clock.monotonic() } }

fn Run.time(self) -> Duration {
  time = Clock.monotonic() - @start - @in_test
  if time > limit { panic("{@title} took {time}") }
  time
}

fn Run.ask(edit self, still_fails: fn() -> Bool) -> Bool {
  _ = @time()
  asked = Clock.monotonic()
  answer = still_fails()
  @in_test += Clock.monotonic() - asked
  @calls += 1
  answer
}

fn Run.report(self) { Console.print("{@title}: {@time()}, {@calls} calls") }

data Outcome { shrunk: Derivation, calls: Int }

fn shrink(
  title: Str,
  grammar: Grammar<Size>,
  given: Derivation,
  still_fails: fn(Derivation) -> Bool,
) -> Outcome {
  var run = Run(title)
  shrunk = grammar.shrink(given, next => run.ask(() => still_fails(next)))
  run.report()
  Outcome { shrunk, calls: run.calls }
}

fn Outcome.check_is(self, shrunk: Derivation, calls: Int) {
  check(@shrunk == shrunk, "the result is the one expected")
  check(@calls == calls, "it takes {calls} calls")
}

fn overflow(characters: Size, length: Size, room: Size, calls: Int) {
  title = "A text of {length} that stays above {room}, with {characters} characters"
  given = text_of(mixed(length, characters))
  outcome = shrink(title, texts(characters), given, next => next.size() / 2 > room)
  outcome.check_is(text_of(List.filled(room + 1, 0)), calls)
}

fn one_grey_pixel() {
  grammar = pictures(names(4096, "bit"), 4096)
  given = picture_of(4096, at => at % 3)
  outcome = shrink("A picture of 4096", grammar, given, next => next.rules.has(6))
  outcome.check_is(picture_of(4096, at => if at == 4094 { 2 } else { 0 }), 2734)
}

fn main() {
  overflow(65_536, 1100, 1024, calls: 21_570)
  overflow(256, 10_000, 8192, calls: 221_258)
  one_grey_pixel()
}
