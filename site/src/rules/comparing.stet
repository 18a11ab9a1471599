// Compares two lists of one rainbow's patches, such as a tab's own and the saved ones.
import ./mixing { Recipe }

// The order of pouring never matters, so two patches with the same scoops are the same patch.
pub spec fn has_patch(patches: [Recipe], gap: Int, patch: Recipe) -> Bool {
  patches.get(gap) is some(own) and is_permutation(patch, own)
}

fn has_same_scoops(patch: Recipe, other: Recipe) -> Bool {
  claim result == is_permutation(patch, other)

  patch.sorted_by(scoop => Int(scoop)) == other.sorted_by(scoop => Int(scoop))
}

// The first gap that both have patched, and not alike.
pub fn first_difference(patches: [Recipe], others: [Recipe]) -> Int? {
  spec shared = min(patches.size, others.size)
  claim every gap in 0..(result else shared) { has_patch(others, gap, patches[gap]) }
  claim if result is some(gap) {
    0 <= gap < shared and not has_patch(others, gap, patches[gap])
  }

  for gap in 0..min(patches.size, others.size) {
    if not has_same_scoops(patches[gap], others[gap]) { return gap }
  }

  none
}

pub fn begins_with(patches: [Recipe], first: [Recipe]) -> Bool {
  claim result == every gap, patch in first { has_patch(patches, gap, patch) }

  first.size <= patches.size and first_difference(first, patches) is none
}
