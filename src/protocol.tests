import unicode
import ./proofs
import ./syntax

fn reprinted(rule: Str) -> Text {
  :add_rule(parsed) = parse("RULE {rule}") else panic("not a rule")
  "{parsed}"
}

fn fault(line: Str) -> Text {
  _ = parse(line) catch e { return "{e.column}: {e.message}" }
  "none"
}

test "a rule is printed in one form, however it was spaced" {
  expect reprinted("  zero   even( z ) ") == "zero even(z)"
  expect reprinted("trans ≤(?a,?c)IF ≤(?a,?b),≤(?b,?c)")
    == "trans ≤(?a, ?c) IF ≤(?a, ?b), ≤(?b, ?c)"
  expect reprinted("any ?p IF false") == "any ?p IF false"
}

test "a bad request is told where it went wrong" {
  expect fault("") == "1: expected a name"
  expect fault("rules") == "1: there's no such command"
  expect fault("RULE r f()") == "10: expected a name"
  expect fault("RULE r a IFFY b") == "10: expected IF"
  expect fault("RULE r a IF") == "12: expected a name"
  expect fault("RULE r a\u{1b}") == "9: expected IF"
  expect fault("RULE r {"x".repeat(32)}") == "none"
  expect fault("RULE r {"x".repeat(33)}") == "8: a name has at most 32 bytes"
  for line in ["RULES now", "RULE r f(a", "RULE r ?f(a)", "RULE r ?x.1", "RULE r a IF b c"] {
    expect parse(line) fails scan.ParseError { .. }
  }
}

test "nesting is limited" {
  expect fault("RULE r {"s(".repeat(99)}z{")".repeat(99)}") == "none"
  expect fault("RULE r {"s(".repeat(100)}z{")".repeat(100)}")
    == "208: an expression nests at most 100 deep"
}

// The claims about a board's lines stop at their text. This is what keeps a name inside its line.
test "no name has a character that a client could take for the end of a line or of a word" {
  breaks = "\n\r\t \u{0}\u{b}\u{c}\u{1c}\u{1d}\u{1e}\u{1f}\u{85}\u{a0}\u{2028}\u{2029}\u{3000}"
  for c in breaks.chars {
    expect not syntax.is_name("a{c}FINISHED")
    for line in ["RULE a{c}FINISHED b", "RULE r f(a{c}FINISHED)", "PROVE p f(?x{c}FINISHED)"] {
      expect parse(line) fails scan.ParseError { .. }
    }
  }
}

type Piece = a | x | open | close | comma | premises

table spelling(piece: Piece) -> Str {
  :a        => "a"
  :x        => "?x"
  :open     => "f("
  :close    => ")"
  :comma    => ","
  :premises => " IF "
}

test "whatever is accepted as a rule reads back from how it's printed" (pieces: List<Piece>) {
  request = parse("RULE r {pieces.map(spelling).join("")}") catch _ { return }
  expect request is :add_rule(rule) and parse("RULE {rule}") == request
}

test "root is a word like any other" {
  expect parse("APPLY root\tsplit") == Request.apply(proofs.root, "split")
  expect fault("APPLY root") == "11: expected a name"
  expect fault("APPLY rooted split") == "7: expected a number from 1 up"
}

test "only APPLY can name a hypothesis" {
  expect parse("APPLY root given.12") == Request.apply(proofs.root, "given.12")
  expect parse("APPLY root given") == Request.apply(proofs.root, "given")
  expect fault("APPLY root given.") == "18: expected a hypothesis's number"
  for line in ["APPLY root up.1", "RULE given.1 a", "THEOREM given.1 a", "WITHDRAW given.1"] {
    expect parse(line) fails scan.ParseError { .. }
  }
}

test "a request means the same whatever blanks are between its words" {
  request = each(
    "RULE r f(a, ?x) IF b, c",
    "WITHDRAW r",
    "RULES",
    "PROVE p f(a, ?x)",
    "THEOREM t f(a, ?x) IF b, c",
    "DROP p",
    "PROOFS",
    "JOIN p",
    "SHOW",
    "APPLY root r",
    "APPLY 3.1 r",
    "APPLY 3.1 given.2",
    "RETRACT 3",
    "PUBLISH p",
    "BASIS p",
  )
  blank = each("  ", "\t", "\t ", " \t")
  expect parse(" {request} ".replace(" ", blank)) == parse(request)
}

// ## What a name may hold

// The characters that have one of Unicode's properties.
fn characters_of(property: Str) -> List<Char> {
  ranges = unicode.property_ranges(property) else panic("there's no such property")
  var found = List<Char>()
  for range in ranges.chunks(2) {
    for code in range[0]..=range[1] {
      if Char.of(u32(code)) is some(c) { found.push(c) }
    }
  }

  found
}

fn invisible_characters() -> List<Char> { characters_of("Default_Ignorable_Code_Point") }

fn characters_of_unknowns() -> Set<Char> {
  Set.of(characters_of("L") + characters_of("M") + "0123456789₀₁₂₃₄₅₆₇₈₉_'′".char_list())
    .difference(Set.of(invisible_characters()))
}

test "of all characters, an unknown holds just those that are listed" {
  set_time_limit(120s)
  listed = characters_of_unknowns()
  misjudged = characters_of("Any").filter(c => (fault("RULE r ?a{c}b") == "none") != listed.has(c))
  expect misjudged.first_items(5) == []
}

// Each has a # where an expression goes.
const places: List<Text> = [
  "RULE r #",
  "RULE r ≤(?x, g(#)) IF a",
  "RULE r a IF #, b",
  "RULE r a IF b, f(#)",
  "PROVE p #",
  "PROVE p f(#, a)",
  "THEOREM t #",
  "THEOREM t a IF b, f(#)",
]

fn column_of(mark: Str, line: Str) -> Int { line.cut_text(mark).0.char_count() + 1 }

test "wherever an unknown has a character that isn't listed, the member is told which and where" {
  set_time_limit(120s)
  line = places[each(0..places.size)].replace("#", each("?#", "?#n", "?α#1", "?n#"))
  listed = characters_of_unknowns()
  for c in characters_of("S") + characters_of("P") + characters_of("N") {
    if listed.has(c) or c is '(' | ')' | ',' { continue }  // Those three end an unknown.
    expect fault(line.replace("#", "{c}")) == "{column_of("#", line)}: an unknown can't hold `{c}`"
  }
}

test "an unknown has 1 to 32 bytes, and a control character in it is given by its code" {
  expect fault("RULE r f(?)") == "11: expected a name"
  expect fault("RULE r ?{"α".repeat(16)}") == "none"
  expect fault("RULE r ?{"α".repeat(16)}x") == "9: a name has at most 32 bytes"
  expect fault("RULE r ?x\u{1b}") == "10: an unknown can't hold U+001B"
}

test "wherever a new name has an invisible character, the member is told which and where" {
  set_time_limit(120s)
  named = places
    + places.map(place => place.replace("#", "?#"))
    + places.map(place => place.replace("#", "#(a)"))
    + ["RULE # a", "PROVE # a", "THEOREM # a"]
  line = named[each(0..named.size)].replace("#", each("#", "#n", "α#1", "n#"))
  for c in invisible_characters() {
    code = "U+{Int(c).to_radix(16, 4).upper_ascii()}"
    expect fault(line.replace("#", "{c}"))
      == "{column_of("#", line)}: a name can't hold the invisible character {code}"
  }
}

test "a symbol, a rule or a proof may have any other character that a name may" {
  set_time_limit(120s)
  invisible = Set.of(invisible_characters())
  allowed = characters_of("Any").filter(c => syntax.is_name("{c}") and not invisible.has(c))
  refused = allowed.filter(c => fault("RULE {c} {c}") != "none" or fault("PROVE {c} {c}") != "none")
  expect refused.first_items(5) == []
}
