import random
import ./parse { parse_formula }
import ./plain_order { goes_first }
import ./samples { identity_of, machin, small_zero_sum }
import ./terms { coefficient_totals }

fn after_offers(capacity: Count, formulas: [Str]) -> Ranking {
  var ranking = Ranking(capacity)
  for formula in formulas {
    ranking.offer(Ranked(identity_of(parse_formula(formula).terms)))
  }

  ranking
}

test "the cheapest formulas are kept, in order" {
  offers = ["[1]", "[2] + [3]", "12[18] + 8[57] - 5[239]", "2[3] + [7]", "4[5] - [239]"]
  capacity = each(1..=6)
  kept = after_offers(capacity, offers).into_list().map(ranked => ranked.measure.to_fixed(2))
  expect kept.join(" ")
    == ["1.79", "1.85", "3.28", "5.42", "Infinity"].first_items(capacity).join(" ")
}

test "there's no ceiling until the ranking is full" {
  expect after_offers(2, ["4[5] - [239]"]).ceiling() == F64.infinity()
  expect after_offers(2, ["[2] + [3]", "4[5] - [239]"]).ceiling().to_fixed(2) == "5.42"
}

test "a tie stays in the order of its offers, and a repeat is ignored" {
  offers = ["2[2] + 2[3]", "[2] + [3]", "2[2] + 2[3]", "3[2] + 3[3]", "[2] + [3]"]
  capacity = each(1..=4)
  kept = after_offers(capacity, offers).into_list().map(ranked => "{ranked.identity.quarters}")
  expect kept.join(" ") == ["2", "1", "3"].first_items(capacity).join(" ")
}

type Few = Int where 1 <= it <= 12
type Capacity = Int where 1 <= it <= 30

// Formulas with the same denominators tie, and there are few enough of them to be offered again.
test "a long ranking matches sorting all the offers" (
  offers: List<(Few, Few)>,
  capacity: Capacity,
) {
  var ranking = Ranking(capacity), distinct = List<List<Term>>()
  for (times, n) in offers {
    terms = small_zero_sum(times, n + 5) + machin()
    ranking.offer(Ranked(identity_of(terms)))
    distinct.push_unique(terms)
  }

  distinct.sort_with((a, b) => goes_first(a, b))
  expect ranking.into_list().map(ranked => ranked.identity.terms) == distinct.first_items(capacity)
}

// In each row, the first denominator is as much work as the other two together.
const tied_powers = [[4, 8, 64], [25, 125, 15_625], [36, 216, 46_656]]

// Returns a true formula that has just these of the tied powers. Its other denominators are always
// the same.
fn formula_with(powers: [Int]) -> List<Term> {
  var terms = machin()
  for row in tied_powers {
    for n in row {
      if powers.has(n) { terms.append(small_zero_sum(1, n)) }
      terms.append(small_zero_sum(2, n + 1))
      terms.append(small_zero_sum(2, n * n + n + 1))
    }
  }

  coefficient_totals(terms).map((denominator, coefficient) => Term { coefficient, denominator })
}

test "formulas that are the same work are in order, however they're offered" (
  seed: u64,
  capacity: Capacity,
) {
  var rng = random.new(seed), ranking = Ranking(capacity), distinct = List<List<Term>>()
  for _ in 0..12 {
    terms = formula_with(tied_powers.flat_map(row => match rng.below(5) {
      0 => List<Int>()
      1 | 2 => [row[0]]
      else => [row[1], row[2]]
    }))

    ranking.offer(Ranked(identity_of(terms)))
    distinct.push_unique(terms)
  }

  distinct.sort_with((a, b) => goes_first(a, b))
  expect ranking.into_list().map(ranked => ranked.identity.terms) == distinct.first_items(capacity)
}
