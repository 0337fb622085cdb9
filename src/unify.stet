// Unification: finds the most general values for unknowns that make pairs of expressions equal.
import ./terms { Term, Unknown }

// A few equations can double an expression's size many times over, so the work needs a limit. These
// are this server's choices. Leaving an equation out never makes anything larger, so part of what
// was within the limits is within them too.
pub const max_term_size = 4_000  // In symbols and unknowns, once its unknowns are filled in.
pub const max_set_unknowns = 10_000

// Why two expressions can't be made equal.
pub type Conflict =
  | clash(left: Term, right: Term)           // These two parts have different symbols.
  | circular(unknown: Unknown, value: Term)  // The unknown would have to contain itself.
  | too_large

// A binding may mention other unknowns that are set, so read one through `resolve`.
pub type Solution { bindings: Map<Unknown, Term> = Map() }

pub fn Solution.new() -> Solution { Solution {} }

pub fn Solution.set_unknowns(self) -> List<Unknown> { @bindings.keys() }

// Returns the term with every unknown that's set replaced by its value.
pub fn Solution.resolve(edit self, term: Term) -> Term {
  var room = max_term_size
  @expand(term, edit room)
}

// If this fails, discard the Solution, which may have part of the equation in it.
pub fn Solution.unify(edit self, left: Term, right: Term) {
  var room = max_term_size
  @unify_parts(left, right, edit room)
}

fn Solution.unify_parts(edit self, left: Term, right: Term, edit room: Int) {
  left_head = @follow(left)
  right_head = @follow(right)
  match (left_head, right_head) {
    (:symbol(left_name, left_parts), :symbol(right_name, right_parts)) => {
      if left_name != right_name or left_parts.size != right_parts.size {
        fail Conflict.clash(left_head, right_head)
      }

      use_room(edit room)
      for at in 0..left_parts.size { @unify_parts(left_parts[at], right_parts[at], edit room) }
    }
    // The older unknown stays, so the answer doesn't depend on the order of the equations.
    (:unknown(first), :unknown(second)) => {
      use_room(edit room)
      if first != second { @bind(max(first, second), :unknown(min(first, second))) }
    }
    (:unknown(unknown), _) => @bind(unknown, @expand(right_head, edit room))
    (_, :unknown(unknown)) => @bind(unknown, @expand(left_head, edit room))
  }
}

fn Solution.bind(edit self, unknown: Unknown, value: Term) {
  if value.mentions(unknown) { fail Conflict.circular(unknown, value) }
  if @bindings.size >= max_set_unknowns { fail Conflict.too_large }
  @bindings[unknown] = value
}

// Follows bindings to a symbol or to an unknown that isn't set. It shortens the chain that it
// walked, or a long one would be walked again for each mention.
fn Solution.follow(edit self, term: Term) -> Term {
  :unknown(unknown) = term else return term
  next = @bindings.get(unknown) else return term
  end = @follow(next)
  @bindings[unknown] = end
  end
}

fn Solution.expand(edit self, term: Term, edit room: Int) -> Term {
  use_room(edit room)
  head = @follow(term)
  :symbol(name, arguments) = head else return head
  if arguments.is_empty() { return head }

  var parts = List<Term>()
  for argument in arguments { parts.push(@expand(argument, edit room)) }
  :symbol(name, Frozen.of(parts))
}

fn use_room(edit room: Int) {
  if room <= 0 { fail Conflict.too_large }
  room -= 1
}
