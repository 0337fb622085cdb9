import ./helpers { term }

// Each equation is written as `left = right`.
fn solved(equations: [Text]) -> Solution {
  var solution = Solution.new()
  for equation in equations {
    (left, right) = equation.cut('=')
    solution.unify(term(left), term(right else panic("no right side")))
  }

  solution
}

fn values(equations: List<Text>) -> Text {
  var solution = solved(equations)
  unknowns = solution.set_unknowns().sorted()
  unknowns.map(unknown => "{unknown} {solution.resolve(:unknown(unknown))}").join("; ")
}

test "unknowns get the values that make both sides equal, and no others" {
  expect values(["f(?x, ?y) = f(?x, ?y)"]) == ""
  expect values(["f(?x, b, ?z) = f(a, ?y, ?z)"]) == "?x a; ?y b"
  expect values(["?x = s(?y)", "?y = s(?z)"]) == "?x s(s(?z)); ?y s(?z)"
  expect values(["f(?x, ?x) = f(g(?y, b), g(a, ?z))"]) == "?x g(a, b); ?y a; ?z b"
}

test "of unknowns that are equal, the same one stays, whatever the order" {
  expect values(["?a = ?b", "?b = ?c"]) == "?b ?a; ?c ?a"
  expect values(["?c = ?b", "?b = ?a", "?a = ?c"]) == "?b ?a; ?c ?a"
}

test "different symbols clash, as do different numbers of arguments" {
  expect solved(["?x = a", "f(?x) = f(b)"]) fails :clash(_, _)
  expect solved(["f(a) = f(a, a)"]) fails :clash(_, _)
  expect solved(["f = f(a)"]) fails :clash(_, _)
}

test "a fixed unknown is like a constant that no rule can name" {
  goal = term("le(?a, s(?b), ?a)").with_unknowns_fixed()
  var solution = Solution.new()
  solution.unify(goal, term("le(?a, ?b, ?a)"))
  expect solution.resolve(term("f(?a, ?b)")) == term("f(?a, s(?b))").with_unknowns_fixed()

  for (conclusion, clash) in [
    ("le(a, ?y, ?z)", Conflict.clash("?a", "a")),
    ("le(s(?x), ?y, ?z)", Conflict.clash("?a", "s(_)")),
    ("le(?x, s(?x), ?z)", Conflict.clash("?b", "?a")),
    ("le(?x, ?x, ?z)", Conflict.clash("s(_)", "?a")),
  ] {
    solution = Solution.new()
    solution.unify(goal, term(conclusion)) catch conflict {
      expect conflict == clash
      continue
    }

    panic("{conclusion} matched")
  }
}

test "no unknown is set to an expression that contains itself" {
  expect solved(["?x = s(?x)"]) fails :circular(_, _)
  expect solved(["f(?x, ?y) = f(?y, s(?x))"]) fails :circular(_, _)
  expect solved(["?x = s(?y)", "?y = s(?z)", "g(?x) = ?z"]) fails :circular(_, _)
}

test "equations that double a term's size are stopped early" {
  doubling = List.filled_by(60, n => "?x{n} = f(?x{n + 1}, ?x{n + 1})")
  expect solved(doubling.reversed()) fails :too_large
  expect values(doubling) fails :too_large
  expect solved(doubling + ["?x0 = ?x0"]) fails :too_large
}

test "the longest chain of unknowns and the deepest term are within the limits" {
  names = List.filled_by(max_set_unknowns + 1, n => "?x{n.zero_pad(5)}")
  chain = List.filled_by(max_set_unknowns, n => "{names[n]} = {names[n + 1]}").reversed()
  var solution = solved(chain)
  for name in names.reversed() { expect solution.resolve(term(name)) == term(names[0]) }
  expect solution.unify(term("?one_more"), term("a")) fails :too_large

  solution = solved(List.filled_by(max_term_size, n => "{names[n]} = s({names[n + 1]})"))
  expect "{solution.resolve(term(names[1]))}".count("s(") == max_term_size - 1
  expect solution.resolve(term(names[0])) fails :too_large
}
