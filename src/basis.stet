// The search for what a proof rests on, which BASIS lists.
part of state

pub fn State.basis(self, name: Str) -> List<Listed> {
  claim if @is_valid() { @is_basis(name, result) }

  // Nothing else is listed, and each comes once, in order.
  claim if @is_founded() {
    every listed in result {
      @cites(name, listed.rule.name)
        or any user in result { user.is_lemma and @cites(user.rule.name, listed.rule.name) }
    }
  }

  claim if @is_valid() { is_in_order(result) }

  used = @names_used(name)
  basis = @rules_among(used)
  prove every proof: Text {
    if @is_valid() and @cites_only(proof, used) { @lists_rules_of(proof, basis) }
  }

  prove every lemma in used {
    if @is_founded() and @is_lemma(lemma) {
      any user in basis { user.is_lemma and user.rule.name == lemma }
    }
  }

  basis
}

// A hypothesis has no row among the rules, so it's left out.
fn State.rules_among(self, names: Set<Text>) -> List<Listed> {
  claim if @is_valid() {
    every listed in result { names.has(listed.rule.name) and @is_listed_as(listed) }
  }

  claim every name in names {
    if @rules.row(name) is some(rule) {
      any listed in result { listed.rule == rule }
    }
  }

  claim if @is_valid() { is_in_order(result) }

  var found = List<Listed>()
  sorted = names.keys().sorted()
  for at, name in sorted {
    invariant if @is_valid() {
      is_in_order(found)
        and every listed in found { sorted[..at].has(listed.rule.name) and @is_listed_as(listed) }
    }

    invariant every done in 0..at {
      if @rules.row(sorted[done]) is some(rule) {
        any listed in found { listed.rule == rule }
      }
    }

    if @rules.get(name) is some(rule) { found.push(@listed(rule)) }
  }

  found
}

// The names that the proof's steps give, and its lemmas' steps, to any depth. Each lemma's proof is
// read once, however often it's used.
fn State.names_used(self, name: Str) -> Set<Text> {
  claim @cites_only(name, result)
  claim every lemma in result {
    if @is_lemma(lemma) { @cites_only(lemma, result) }
  }

  claim every rule in result { @is_cited(rule, name, result) }

  var used = Set<Text>(), unread: List<Text> = [name]
  while unread.pop() is some(proof) {
    invariant every other in unread { @is_source(other, name, used) }
    invariant every rule in used { @is_cited(rule, name, used) }
    invariant every other: Text {
      if @is_source(other, name, used) { unread.has(other) or @cites_only(other, used) }
    }

    rows = @step_rows(proof)
    for at, (_, step) in rows {
      invariant @is_source(proof, name, used)
      invariant every other in unread { @is_source(other, name, used) }
      invariant every rule in used { @is_cited(rule, name, used) }
      invariant every done in 0..at { used.has(rows[done].1.rule) }
      invariant every other: Text {
        if @is_source(other, name, used) {
          other == proof or unread.has(other) or @cites_only(other, used)
        }
      }

      if used.add(step.rule) and @is_published(step.rule) { unread.push(step.rule) }
    }
  }

  used
}
