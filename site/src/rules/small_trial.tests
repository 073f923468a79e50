// A trial that's small enough to work out by hand, for the tests of the rules.
import ./measures { Reading }
import ./pedigree { Ancestor, Parents, Pedigree }
import ./trial { Bench, Seedling, Trial }

// Only S3 and S4 descend from Wild, and S4's father is unknown. The standard on the shady bench
// was never weighed.
pub fn small_trial() -> Trial {
  Trial {
    standard: "Aka",
    pedigree: Pedigree {
      ancestors: [
        Ancestor { name: "Aka" },
        Ancestor { name: "Beni" },
        Ancestor { name: "Wild" },
        Ancestor { name: "Line", parents: Parents { mother: 1, father: 2 } },
      ],
    },
    benches: [
      Bench { name: "Sun", standard: [Reading { sweetness: 110, firmness: 200, yield: 500 }] },
      Bench { name: "Shade", standard: [Reading { sweetness: 90, firmness: 180 }] },
    ],
    seedlings: [
      seedling("S1", 0, 0, 1, Reading { sweetness: 120, firmness: 190, yield: 600 }),
      seedling("S2", 0, 0, 1, Reading { sweetness: 100, firmness: 210, yield: 400 }),
      seedling("S3", 1, 0, 3, Reading { sweetness: 110, yield: 700 }),
      seedling("S4", 1, 3, none, Reading {}),
    ],
  }
}

fn seedling(name: Str, bench: Size, mother: Size?, father: Size?, reading: Reading) -> Seedling {
  Seedling { name, bench, parents: Parents { mother, father }, readings: [reading] }
}
