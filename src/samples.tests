// Inputs for generated tests.
import ./proportions { Part, Proportions }

// These leave room under the limit of 1,000 cups for the two that a test may add.
pub type Parts = List<Part> where it.size <= 998

// A test can run these for several whole rounds.
pub type SmallPart = Int where 0 <= it <= 70
pub type SmallParts = List<SmallPart> where 1 <= it.size <= 8 and it.sum() > 0

pub fn proportions_of(parts: SmallParts) -> Proportions {
  Proportions(parts.map(part => Part(part)))
}
