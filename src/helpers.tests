// Short ways to write terms and rules in tests.
import scan
import ./syntax
import ./terms { Term }

pub fn term(text: Str) -> Term {
  var input = scan.new(text)
  syntax.read_term(edit input) catch e { panic("a test has a bad term: {e}") }
}
