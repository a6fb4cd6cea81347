// Generated terms for the tests. They have few operators and variables, so that they often match.
import ./terms { Term }

pub type Sample = x | y | z | a | b | f(Sample) | g(Sample) | times(Sample, Sample)

pub fn Sample.term(self) -> Term {
  match self {
    :x => :variable("X")
    :y => :variable("Y")
    :z => :variable("Z")
    :a => :apply("a", [])
    :b => :apply("b", [])
    :f(inner) => :apply("f", [inner.term()])
    :g(inner) => :apply("g", [inner.term()])
    :times(left, right) => :apply("*", [left.term(), right.term()])
  }
}
