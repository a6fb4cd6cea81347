// What a step cites when it uses a rule or a declared operator's law.
import ./lemmas { Source }
import ./terms { Equation }

// The given equations end with the laws, in the order of `laws_of`, and each rule is stated by a
// lemma.
pub type Sources {
  // The index of the first law, which is also the number of the caller's own equations.
  pub readonly first_law: Size,
  // The index of the lemma that states each rule, by the rule's number.
  pub lemma_of_rule: List<Size>,
}

// `given` includes the laws.
pub fn Sources.new(
  given: [Equation],
  ac_operators: [Text],
  take lemma_of_rule: List<Size> = [],
) -> Sources {
  Sources { first_law: given.size - 2 * ac_operators.size, lemma_of_rule }
}

pub fn Sources.rule(self, number: Size) -> Source { :lemma(@lemma_of_rule[number]) }

// `operator` is an index into the declared operators.
pub fn Sources.commutative_law(self, operator: Size) -> Source { :given(@first_law + 2 * operator) }

pub fn Sources.associative_law(self, operator: Size) -> Source {
  :given(@first_law + 2 * operator + 1)
}
