// Runs the calls that take quotas on sizes that are too slow for a plain test, and prints the
// times.
import derivations { Derivation, Grammar, Natural, Quota, QuotaNumbering, Quotas, Rule, Symbol }
import random
import ./timing { Run, check, timed }

const sql: List<Text> = [
  "query → select | query UNION select",
  "select → SELECT distinct cols FROM tables where group order limit",
  "distinct → nothing | DISTINCT",
  "cols → * | exprs",
  "exprs → expr | exprs , expr",
  "tables → table | tables JOIN table ON cond",
  "table → t1 | t2 | t3 | ( query ) AS x",
  "where → nothing | WHERE cond",
  "group → nothing | GROUP BY exprs | GROUP BY exprs HAVING cond",
  "order → nothing | ORDER BY exprs",
  "limit → nothing | LIMIT num",
  "cond → conj | cond OR conj",
  "conj → pred | conj AND pred",
  "pred → expr cmp expr | NOT pred | expr IS NULL | expr IN ( query ) | EXISTS ( query ) | ( cond )",
  "cmp → EQ | LT | GT | NE",
  "expr → term | expr + term | expr - term",
  "term → atom | term * atom | term / atom",
  "atom → col | num | NULL | ( expr ) | - atom | fn ( expr ) | CASE WHEN cond THEN expr ELSE expr END",
  "fn → abs | sum | count",
  "col → a | b | c | d",
  "num → 0 | 1 | 2 | 42",
]

// The first line is for the start name, and a word is a name if it has a line.
fn grammar_of(lines: [Text]) -> Grammar<Text> {
  names = lines.map(line => line.cut(' ').0)
  var rules = List<Rule<Text>>()
  for at, line in lines {
    for body in line.trim_prefix("{names[at]} →").split('|') {
      words = body.words().filter(word => word != "nothing")
      rules.push(Rule(names[at], words.map(word => symbol_of(word, names))))
    }
  }

  Grammar(names[0], rules)
}

fn symbol_of(word: Str, names: [Str]) -> Symbol<Text> {
  if names.has(word) { :name(word) } else { :token(word) }
}

fn aim_at_sql() {
  grammar = grammar_of(sql)
  arithmetic: List<Size> = [39, 40, 42, 43, 48]
  quotas = Quotas(grammar, [
    Quota { rules: [32], least: 1 },
    Quota { rules: [10], least: 1 },
    Quota { rules: arithmetic, most: 4 },
  ])

  Console.print("SQL at size 100")
  both = Run("  in all")
  numbering = timed("  count", () => QuotaNumbering(quotas, 100))
  var rng = random.new(1)
  samples = timed("  sample 1000", () => {
    List.filled_by(1000, _ => numbering.sample(100, () => rng.next()))
  })

  check(both.finish() < 10s, "counting and sampling take under 10 seconds")

  for sample in samples {
    words = grammar.tokens(sample)
    check(sample.size() == 100 and words.has("JOIN") and words.has("EXISTS"), "a sample has both")
    check(sample.rules.count(rule => arithmetic.has(rule)) <= 4, "a sample has little arithmetic")
  }

  check(numbering.sizes()[0] == 25 and numbering.count(25) == Natural(108), "the smallest has 108")
  check(
    grammar.tokens(numbering.derivation(25, Natural(0))).join(" ")
      == "SELECT * FROM t1 JOIN t1 ON EXISTS ( SELECT * FROM t1 )",
    "the smallest keeps its number",
  )

  check("{numbering.count(100)}" == "332593208914221736349357399638435704", "the count is exact")
  number = Natural.parse("1" + "0".repeat(35)) else panic("these are digits")
  saved = numbering.derivation(100, number)
  check(
    grammar.tokens(saved).join(" ")
      == "SELECT * FROM t3 JOIN t3 ON NOT NOT NOT NOT EXISTS ( SELECT 1 FROM t3 WHERE NOT NOT NOT "
        + "( - d + 1 IS NULL AND count ( d ) IS NULL ) LIMIT 2 ) JOIN t1 ON c LT ( d ) WHERE NOT "
        + "NOT NOT d GT - sum ( d )",
    "a large number keeps its derivation",
  )

  check(numbering.number(saved) == number, "that number comes back")
  fill_with_a_column(grammar, quotas, saved)
}

fn fill_with_a_column(grammar: Grammar<Text>, quotas: Quotas, query: Derivation) {
  column = Derivation { rules: [44, 54] }
  plain = grammar.shrink_with_stand_ins(query, [column], next => grammar.tokens(next).has("count"))
  check(
    grammar.tokens(plain).join(" ") == "SELECT * FROM t1 WHERE count ( a ) IS NULL",
    "a column stands in",
  )

  aimed = quotas.shrink_with_stand_ins(query, [column], next => grammar.tokens(next).has("count"))
  check(
    grammar.tokens(aimed).join(" ")
      == "SELECT * FROM t1 JOIN t1 ON EXISTS ( SELECT * FROM t1 WHERE count ( a ) IS NULL )",
    "a column stands in under the quotas",
  )
}

fn exercise(title: Str, lines: [Text], list: [Quota], size: Size, samples: Size) {
  Console.print("{title}, at size {size}")
  quotas = Quotas(grammar_of(lines), list)
  numbering = timed("  count", () => QuotaNumbering(quotas, size))
  var rng = random.new(2)
  found = timed("  sample {samples}", () => {
    List.filled_by(samples, _ => numbering.sample(size, () => rng.next()))
  })

  check(found.all(sample => sample.size() == size and quotas.are_met_by(sample)), "samples fit")
  check(numbering.derivation(size, numbering.number(found[0])) == found[0], "a number comes back")
  shrunk = quotas.shrink(found[0], _ => true)
  check(quotas.are_met_by(shrunk) and shrunk.size() < size, "a sample shrinks")
}

fn main() {
  aim_at_sql()

  sums: List<Text> = ["sum → digit | ( sum + sum )", "digit → 1 | 2"]
  widest = [Quota { rules: [2], most: 31 }, Quota { rules: [3], least: 31 }]
  exercise("Sums with a cost of 1,024", sums, widest, 200, 10)

  each_once =
    [1, 7, 10, 14, 16, 18, 21, 23, 29, 32].map(rule => Quota { rules: [Size(rule)], least: 1 })
  exercise("SQL with a cost of 1,024", sql, each_once, 70, 10)
  exercise(
    "A list",
    ["list → nothing | x list | y list"],
    [Quota { rules: [2], least: 1, most: 3 }],
    200_000,
    2,
  )
}
