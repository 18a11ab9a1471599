// What the paint book says, from the sheets of the storms.
import fields
import ./ledger { Mark, Sheet }
import ./pigments { Pigment }

// How many patches a paint went into, how many notes blamed it, and the points that those lost.
pub data Tally { paint: Pigment, patches: Int, notes: Int, lost: Int }
pub Tally is fields.Fields

pub data Book { patches: Int, perfect: Int, lost: Int, tallies: List<Tally> }

spec fn all_marks(sheets: [Sheet]) -> [Mark] { sheets.flat_map(sheet => sheet.marks) }

// What a patch costs a paint.
spec fn charge(mark: Mark, paint: Pigment) -> Int {
  if mark.blamed == paint { 100 - mark.score } else { 0 }
}

spec fn is_tally_of(tally: Tally, marks: [Mark]) -> Bool {
  tally.patches == marks.count(mark => mark.recipe.has(tally.paint))
    and tally.notes == marks.count(mark => mark.blamed == tally.paint)
    and tally.lost == marks.sum(mark => charge(mark, tally.paint))
}

fn tally_for(paint: Pigment, marks: [Mark]) -> Tally {
  claim result.paint == paint and is_tally_of(result, marks)

  Tally {
    paint,
    patches: marks.count(mark => mark.recipe.has(paint)),
    notes: marks.count(mark => mark.blamed == paint),
    lost: marks.sum(mark => if mark.blamed == paint { 100 - mark.score } else { 0 }),
  }
}

spec fn is_ranked(tallies: [Tally]) -> Bool {
  every i in 1..tallies.size {
    (above, below) = (tallies[i - 1], tallies[i])
    above.lost > below.lost or (above.lost == below.lost and above.paint.label <= below.paint.label)
  }
}

fn worst_first(tallies: [Tally]) -> List<Tally> {
  claim is_permutation(result, tallies) and is_ranked(result)
  claim is_permutation(result.map(tally => tally.paint), tallies.map(tally => tally.paint))
  claim result.sum(tally => tally.lost) == tallies.sum(tally => tally.lost)

  tallies.sorted_by(tally => (-tally.lost, tally.paint.label))
}

proof fn a_patch_is_charged_once(mark: Mark) {
  claim Pigment.all.sum(paint => charge(mark, paint)) == 100 - mark.score
}

proof fn every_point_is_charged_once(tallies: [Tally], marks: [Mark]) {
  require tallies.map(tally => tally.paint) == Pigment.all
  require every tally in tallies { is_tally_of(tally, marks) }
  claim tallies.sum(tally => tally.lost) == marks.sum(mark => 100 - mark.score)

  prove every mark in marks {
    tallies.sum(tally => charge(mark, tally.paint)) == 100 - mark.score
  } by {
    a_patch_is_charged_once(mark)
  }

  // Adding up paint by paint comes to the same as adding up patch by patch.
  sum_by_rows_or_columns(
    tallies,
    marks,
    (tally, mark) => charge(mark, tally.paint),
    tally => tally.lost,
    mark => 100 - mark.score,
  )
}

pub fn book_of(sheets: [Sheet]) -> Book {
  spec all = all_marks(sheets)
  claim result.patches == all.size and result.perfect == all.count(mark => mark.score == 100)
  claim result.lost == all.sum(mark => 100 - mark.score)

  // Each paint is listed once, with the most points lost first, and ties by name.
  claim is_permutation(result.tallies.map(tally => tally.paint), Pigment.all)
  claim every tally in result.tallies { is_tally_of(tally, all) }
  claim is_ranked(result.tallies)

  // No point goes uncharged, and none is charged twice.
  claim result.tallies.sum(tally => tally.lost) == result.lost

  marks = sheets.flat_map(sheet => sheet.marks)
  tallies = Pigment.all.map(paint => tally_for(paint, marks))
  proof every_point_is_charged_once(tallies, marks)
  Book {
    patches: marks.size,
    perfect: marks.count(mark => mark.score == 100),
    lost: marks.sum(mark => 100 - mark.score),
    tallies: worst_first(tallies),
  }
}

// Worst first, with ties by storm number and then order of play.
spec fn is_no_better(mark: Mark, other: Mark) -> Bool {
  mark.score < other.score
    or (mark.score == other.score
      and (mark.number < other.number or (mark.number == other.number and mark.gap <= other.gap)))
}

// The five lowest-scoring patches that blamed a paint.
pub fn worst_patches(paint: Pigment, sheets: [Sheet]) -> List<Mark> {
  spec all = all_marks(sheets)
  claim result.size == min(5, all.count(mark => mark.blamed == paint))
  claim every mark in result { all.has(mark) and mark.blamed == paint }
  claim every mark in result {
    result.count(it => it == mark) <= all.count(it => it == mark)
  }

  claim every i in 1..result.size { is_no_better(result[i - 1], result[i]) }

  // None that's left out is worse than one that's shown.
  claim every other in all {
    other.blamed != paint or result.has(other) or every mark in result { is_no_better(mark, other) }
  }

  var blamed = sheets.flat_map(sheet => sheet.marks).filter(mark => mark.blamed == paint)
  blamed.sort_by(mark => (mark.score, mark.number, mark.gap))
  blamed[..min(5, blamed.size)]
}
