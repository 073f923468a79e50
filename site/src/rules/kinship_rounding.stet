// The page works kinship out in whole numbers. This says how it rounds, and proves that the
// rounding never hides any of the exact kinship.
import ./coancestry { Fraction, mean, of_ancestors, of_child, of_seedlings }
import ./pedigree { Parents, Pedigree }

// Chances are counted in parts of this, which stays exact through 19 generations on each side.
// Beyond that, a half is rounded up, so that a cross never looks safer than it is.
pub const certain = 1 << 40

spec fn half_up(sum: Int) -> Int { (sum + 1) / 2 }

// The kinship of two ancestors, in parts of `certain`.
pub spec fn rounded(pedigree: Pedigree, first: Size?, second: Size?) -> Int {
  decreases (first else -1) + (second else -1) + 2
  claim 0 <= result <= certain

  (some(a), some(b)) = (first, second) else return 0
  older = min(a, b)
  Parents { mother, father } = pedigree.ancestors.get(max(a, b))?.parents else return 0
  if a == b {
    half_up(certain + rounded(pedigree, mother, father))
  } else {
    half_up(rounded(pedigree, mother, older) + rounded(pedigree, father, older))
  }
}

spec fn rounded_for_child(pedigree: Pedigree, parents: Parents, other: Size?) -> Int {
  half_up(rounded(pedigree, parents.mother, other) + rounded(pedigree, parents.father, other))
}

// The kinship of two different seedlings, in ten-thousandths.
pub spec fn shown_kinship(pedigree: Pedigree, a: Parents, b: Parents) -> Int {
  sum = rounded_for_child(pedigree, a, b.mother) + rounded_for_child(pedigree, a, b.father)
  half_up(sum) * 10_000 / certain
}

// What's shown is the exact kinship, cut to four decimals after at most `slack` parts are added.
// With a thousand ancestors, that's 0.000000002.
pub proof fn shown_kinship_is_right(pedigree: Pedigree, a: Parents, b: Parents) {
  require a.are_before(pedigree.ancestors.size) and b.are_before(pedigree.ancestors.size)

  spec shown = shown_kinship(pedigree, a, b)
  spec exact = of_seedlings(pedigree, a, b)
  spec slack = 2 * pedigree.ancestors.size + 2
  claim exact.top * 10_000 < (shown + 1) * exact.bottom
  claim shown * exact.bottom * certain <= (exact.top * certain + slack * exact.bottom) * 10_000

  // The figure is close on b's mother's side.
  child_is_close(pedigree, a, b.mother, slack - 1)

  // It's close on the father's side too, and so is the mean of the two.
  child_is_close(pedigree, a, b.father, slack - 1)
  (mothers, fathers) =
    (rounded_for_child(pedigree, a, b.mother), rounded_for_child(pedigree, a, b.father))
  mean_is_close(
    mothers,
    fathers,
    of_child(pedigree, a, b.mother),
    of_child(pedigree, a, b.father),
    slack,
  )
  cut_is_close(half_up(mothers + fathers), exact, slack)
}

// The chance is never below the exact one, and at most `slack` parts above it.
spec fn is_close(chance: Int, exact: Fraction, slack: Int) -> Bool {
  opaque
  exact.bottom > 0
    and (chance - slack) * exact.bottom <= exact.top * certain <= chance * exact.bottom
}

// Each halving is off by less than one more part.
proof fn mean_is_close(a: Int, b: Int, x: Fraction, y: Fraction, slack: Int) {
  require is_close(a, x, slack - 1) and is_close(b, y, slack - 1) and a >= 0 and b >= 0
  claim is_close(half_up(a + b), mean(x, y), slack)
}

proof fn rounded_is_close(pedigree: Pedigree, first: Size?, second: Size?, slack: Int) {
  require slack >= (first else -1) + (second else -1) + 2
  decreases slack
  claim is_close(rounded(pedigree, first, second), of_ancestors(pedigree, first, second), slack)

  (some(a), some(b)) = (first, second) else return
  older = min(a, b)
  Parents { mother, father } = pedigree.ancestors.get(max(a, b))?.parents else return
  if a == b {
    rounded_is_close(pedigree, mother, father, slack - 1)
    mean_is_close(
      certain,
      rounded(pedigree, mother, father),
      Fraction { top: 1, bottom: 1 },
      of_ancestors(pedigree, mother, father),
      slack,
    )
  } else {
    rounded_is_close(pedigree, mother, older, slack - 1)
    rounded_is_close(pedigree, father, older, slack - 1)
    mean_is_close(
      rounded(pedigree, mother, older),
      rounded(pedigree, father, older),
      of_ancestors(pedigree, mother, older),
      of_ancestors(pedigree, father, older),
      slack,
    )
  }
}

proof fn child_is_close(pedigree: Pedigree, parents: Parents, other: Size?, slack: Int) {
  require parents.are_before(pedigree.ancestors.size) and (other else -1) < pedigree.ancestors.size
  require slack > 2 * pedigree.ancestors.size
  claim is_close(
    rounded_for_child(pedigree, parents, other),
    of_child(pedigree, parents, other),
    slack,
  )

  Parents { mother, father } = parents
  rounded_is_close(pedigree, mother, other, slack - 1)

  // The father's figure is as close as the mother's, so their mean is close too.
  rounded_is_close(pedigree, father, other, slack - 1)
  mean_is_close(
    rounded(pedigree, mother, other),
    rounded(pedigree, father, other),
    of_ancestors(pedigree, mother, other),
    of_ancestors(pedigree, father, other),
    slack,
  )
}

proof fn cut_is_close(chance: Int, exact: Fraction, slack: Int) {
  require chance >= 0 and is_close(chance, exact, slack)

  spec shown = chance * 10_000 / certain
  claim exact.top * 10_000 < (shown + 1) * exact.bottom
  claim shown * exact.bottom * certain <= (exact.top * certain + slack * exact.bottom) * 10_000
}
