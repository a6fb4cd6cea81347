// What follows from RuleSet's claims, for the proof of `simplify` and those of proved.stet.
part of rule_set

// The given equations alone make both sides of each rule and each leftover equal.
pub proof fn rules_are_implied(set: RuleSet) {
  claim every rule in set.rules { are_equal(set.given, rule.left, rule.right) }
  claim imply(set.given, set.leftover)

  lemmas_are_implied(set.given, set.lemmas)
}

proof fn rewriter_is_implied(set: RuleSet, ac: ac_rewriter.Rewriter) {
  require ac.holds(set.ac_operators, set.rules)
  claim imply(set.given, ac.equations())

  rules_are_implied(set)
  prove every law in laws(ac.declared.keys()) { are_equal(set.given, law.left, law.right) } by {
    sides_are_equal(set.given, law)
  }
}
