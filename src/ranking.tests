import ./identity { evaluate }
import ./parse { parse_formula }

fn after_offers(capacity: Count, formulas: [Str]) -> Ranking {
  var ranking = Ranking(capacity)
  for formula in formulas {
    :multiple_of_pi(identity) = evaluate(parse_formula(formula).terms) else panic("it's true")
    ranking.offer(identity)
  }

  ranking
}

test "the cheapest formulas are kept, in order" {
  offers = ["[1]", "[2] + [3]", "12[18] + 8[57] - 5[239]", "2[3] + [7]", "4[5] - [239]"]
  capacity = each(1..=6)
  kept = after_offers(capacity, offers).best.map(ranked => ranked.measure.to_fixed(2))
  expect kept.join(" ")
    == ["1.79", "1.85", "3.28", "5.42", "Infinity"].first_items(capacity).join(" ")
}

test "there's no ceiling until the ranking is full" {
  expect after_offers(2, ["4[5] - [239]"]).ceiling() == F64.infinity()
  expect after_offers(2, ["[2] + [3]", "4[5] - [239]"]).ceiling().to_fixed(2) == "5.42"
}

test "a tie stays in the order of its offers, and a repeat is ignored" {
  offers = ["2[2] + 2[3]", "[2] + [3]", "2[2] + 2[3]", "3[2] + 3[3]", "[2] + [3]"]
  capacity = each(1..=4)
  kept = after_offers(capacity, offers).best.map(ranked => "{ranked.identity.quarters}")
  expect kept.join(" ") == ["2", "1", "3"].first_items(capacity).join(" ")
}
