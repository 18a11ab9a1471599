// A patch as a link spells it, such as "2cloud-1plum".
import ./job { Job }
import ./mixing { Recipe, scoops_of }
import ./pigments { Pigment }
import ./shift { bucket_size, can_be_poured }

// `at` is its job's position in the order of play, from 0.
pub data SentPatch { at: Int, recipe: Recipe }

// One part of a recipe, such as "2cloud".
data Amount { count: Int, paint: Pigment }

spec fn count_in(amounts: [Amount], paint: Pigment) -> Int {
  amounts.sum(it => if it.paint == paint { it.count } else { 0 })
}

// The paints are in the order that their cans stand in.
fn amounts_in(recipe: Recipe) -> List<Amount> {
  claim every amount in result { recipe.has(amount.paint) and amount.count >= 1 }
  claim every i, amount in result {
    every earlier in result[..i] { Int(earlier.paint) < Int(amount.paint) }
  }

  claim every paint: Pigment { count_in(result, paint) == recipe.count_of(paint) }
  claim result.sum(it => it.count) == recipe.size

  var amounts = List<Amount>()
  for at, paint in Pigment.all {
    invariant every amount in amounts { Int(amount.paint) < at }
    invariant amounts.sum(it => it.count) == recipe.count(scoop => Int(scoop) < at)
    invariant every other: Pigment {
      count_in(amounts, other) == if Int(other) < at { recipe.count_of(other) } else { 0 }
    }

    if recipe.has(paint) {
      amounts.push(Amount { count: scoops_of(recipe, paint), paint })
    }
  }

  amounts
}

fn spell_amount(amount: Amount) -> Text { "{amount.count}{amount.paint.name}" }

pub fn spell(recipe: Recipe) -> Text { amounts_in(recipe).map(spell_amount).join("-") }

// Reads the values that a link gives for `gap` and `patch`.
pub fn read_patch(gap: Str, patch: Str, jobs: [Job]) -> SentPatch? {
  claim never panics
  claim if result is some(sent) {
    0 <= sent.at < jobs.size and can_be_poured(sent.recipe, jobs[sent.at])
  }

  at = (try gap.parse_digits(10)) - 1
  SentPatch { at, recipe: try read_recipe(patch, try jobs.get(at)) }
}

fn read_recipe(text: Str, job: Job) -> Recipe? { recipe_from(try read_amounts(text), job) }

fn read_amounts(text: Str) -> List<Amount>? {
  parts = text.split('-').list()
  amounts = parts.filter_map(read_amount)
  if amounts.size == parts.size { amounts } else { none }
}

fn read_amount(part: Str) -> Amount? {
  paint = try Pigment.all.first_where(it => part.ends_with(it.name))
  digits = try part.strip_suffix(paint.name)
  Amount { count: try digits.parse_digits(10), paint }
}

// Each paint is one of the cans, named once, with at least one scoop. There are 16 in all at most.
spec fn is_allowed(amounts: [Amount], job: Job) -> Bool {
  amounts.sum(it => it.count) <= 16 and every i, amount in amounts {
    job.cans.has(amount.paint)
      and amount.count >= 1
      and every earlier in amounts[..i] { earlier.paint != amount.paint }
  }
}

fn recipe_from(amounts: [Amount], job: Job) -> Recipe? {
  claim (result is not none) == (not amounts.is_empty() and is_allowed(amounts, job))
  claim if result is some(recipe) {
    can_be_poured(recipe, job)
      and every paint: Pigment { recipe.count_of(paint) == count_in(amounts, paint) }
  }

  var scoops = List<Pigment>()
  for i, amount in amounts {
    invariant is_allowed(amounts[..i], job) and can_be_poured(scoops, job)
    invariant scoops.size == amounts[..i].sum(it => it.count) and scoops.size >= i
    invariant every paint: Pigment { scoops.count_of(paint) == count_in(amounts[..i], paint) }
    invariant every paint: Pigment {
      scoops.has(paint) == any it in amounts[..i] { it.paint == paint }
    }

    if not job.cans.has(amount.paint) or scoops.has(amount.paint) { return none }
    if amount.count < 1 or amount.count > bucket_size - scoops.size { return none }
    scoops += List.filled(amount.count, amount.paint)
  }

  Recipe.of(scoops)
}

// The link to any patch is read back as the same gap and the same scoops.
pub proof fn a_link_reads_back(jobs: [Job], at: Int, recipe: Recipe) {
  require 0 <= at < jobs.size, can_be_poured(recipe, jobs[at])
  claim read_patch("{at + 1}", spell(recipe), jobs) is some(sent)
    and sent.at == at
    and is_permutation(recipe, sent.recipe)

  amounts_read_back(amounts_in(recipe), spell(recipe))
}

proof fn amounts_read_back(amounts: [Amount], text: Str) {
  require not amounts.is_empty(), every amount in amounts { amount.count >= 1 }
  require text == amounts.map(spell_amount).join("-")
  claim read_amounts(text) == amounts

  prove every amount in amounts {
    read_amount(spell_amount(amount)) == amount and not spell_amount(amount).bytes.has('-')
  } by {
    amount_reads_back(amount)
  }
}

proof fn amount_reads_back(amount: Amount) {
  require amount.count >= 1
  claim read_amount(spell_amount(amount)) == amount and not spell_amount(amount).bytes.has('-')
}
