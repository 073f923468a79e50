// The textbook definition of kinship, in exact fractions. It's never run. The claims on the kinship
// table and on the crosses are measured against it, so it mustn't share any code with them.
import ./pedigree { Parents, Pedigree }

pub spec data Fraction { top: Int, bottom: Int }

pub spec fn mean(x: Fraction, y: Fraction) -> Fraction {
  Fraction { top: x.top * y.bottom + y.top * x.bottom, bottom: 2 * x.bottom * y.bottom }
}

// The kinship of two ancestors. An unrecorded plant is unrelated to everything.
pub spec fn of_ancestors(pedigree: Pedigree, first: Size?, second: Size?) -> Fraction {
  decreases (first else -1) + (second else -1) + 2
  claim result.bottom > 0

  (some(a), some(b)) = (first, second) else return Fraction { top: 0, bottom: 1 }
  (older, younger) = (min(a, b), max(a, b))
  parents = pedigree.ancestors.get(younger)?.parents else return Fraction { top: 0, bottom: 1 }
  if a == b {
    // Two picks from one plant get the same gene, or else one from each parent.
    mean(Fraction { top: 1, bottom: 1 }, of_ancestors(pedigree, parents.mother, parents.father))
  } else {
    // The younger plant's gene is as likely to be its mother's as its father's.
    mean(
      of_ancestors(pedigree, parents.mother, older),
      of_ancestors(pedigree, parents.father, older),
    )
  }
}

// The kinship of a seedling, given its parents, with an ancestor.
pub spec fn of_child(pedigree: Pedigree, parents: Parents, other: Size?) -> Fraction {
  mean(of_ancestors(pedigree, parents.mother, other), of_ancestors(pedigree, parents.father, other))
}

// The kinship of two different seedlings, given the parents of each.
pub spec fn of_seedlings(pedigree: Pedigree, a: Parents, b: Parents) -> Fraction {
  opaque

  claim result.bottom > 0

  mean(of_child(pedigree, a, b.mother), of_child(pedigree, a, b.father))
}
