// Tallies and made-up launches, for the tests of estimates and changes.
import random { Rng }
import ./estimate { Tally }

pub fn tally(size: Size, read: Size, hits: Size) -> Tally { Tally { size, read, hits } }

// Returns the number of ways to pick `count` things out of `all`. It's exact if `all` is 40 or
// less.
pub fn ways(all: Int, count: Int) -> F64 {
  var product = 1.0
  for taken in 0..count { product = product * F64(all - taken) / F64(taken + 1) }
  product
}

// A launch gives each group's size, how many of it are to be read, and how many in all of it really
// have the theme.
pub type Launch = List<(Size, Size, Size)>

// Returns how many reviews really have the theme, and out of how many.
pub fn true_share(launch: Launch) -> (Int, Int) {
  (launch.sum(group => group.2), launch.sum(group => group.0))
}

pub fn draw_sample(edit rng: Rng, launch: Launch) -> List<Tally> {
  var tallies = List<Tally>()
  for (size, read, hits) in launch {
    var seen = 0
    for taken in 0..read {
      if rng.below(size - taken) < hits - seen { seen += 1 }
    }

    tallies.push(tally(size, read, seen))
  }

  tallies
}

pub const awkward_launches: List<Launch> = [
  // A common complaint, a rare one, and one from groups that have a single review read.
  [(900, 12, 500), (600, 8, 200), (3000, 40, 90)],
  [(900, 12, 30), (600, 8, 10), (3000, 40, 5)],
  [(500, 1, 250), (400, 1, 100), (300, 1, 200), (900, 1, 90)],
  // It lies in a thinly read group, in a heavily read one, and in nearly finished ones.
  [(500, 3, 200), (4000, 100, 20)],
  [(200, 60, 120), (4000, 10, 200)],
  [(30, 27, 12), (20, 18, 3)],
]
