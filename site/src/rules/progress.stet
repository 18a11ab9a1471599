// How far a paint's practice has got, from the sheets of its rounds.
import ./judging { Score }
import ./ledger { Sheet }
import ./round { RoundNumber }

pub data Finish { round: RoundNumber, score: Score }

spec fn is_finished(round: Int, sheets: [Sheet]) -> Bool {
  any sheet in sheets { sheet.number == round and sheet.score is not none }
}

pub fn count_finished(sheets: [Sheet]) -> Int { sheets.count(sheet => sheet.score is not none) }

// The five highest-numbered finished rounds, in rising order.
pub fn latest_finishes(sheets: [Sheet]) -> List<Finish> {
  spec finishes = sheets.filter_map(sheet => Finish { round: sheet.number, score: try sheet.score })
  claim result.size == min(5, sheets.count(sheet => sheet.score is not none))
  claim every finish in result {
    any sheet in sheets { sheet.number == finish.round and sheet.score == finish.score }
  }

  claim every i in 1..result.size { result[i - 1].round <= result[i].round }
  claim every finish in result {
    result.count(it => it == finish) <= finishes.count(it => it == finish)
  }

  // A finished round is only left out for higher ones.
  claim every sheet in sheets {
    if sheet.score is some(score) {
      result.has(Finish { round: sheet.number, score })
        or every finish in result { sheet.number <= finish.round }
    }
  }

  var all = sheets.filter_map(sheet => Finish { round: sheet.number, score: try sheet.score })
  all.sort_by(finish => finish.round)
  all[max(0, all.size - 5)..]
}

// The lowest-numbered round that isn't finished.
pub fn next_round(sheets: [Sheet]) -> RoundNumber? {
  claim if result is some(round) { not is_finished(round, sheets) }
  claim every round in 1..(result else 1_000_000) { is_finished(round, sheets) }

  finished = Set.of(sheets.filter(sheet => sheet.score is not none).map(sheet => sheet.number))
  for round in 1..=999_999 {
    if not finished.has(round) { return round }
  }

  none
}
