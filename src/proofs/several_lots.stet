// Why multiplied trades match a multiplied lot, and what they take and cost.
part of several_lots

proof fn multiplied_is_match(
  many: [Holding],
  one: [Holding],
  drawing: Drawing,
  lot: Int,
  count: LotCount,
  limit: ShareLimit,
  quotes: Quotes,
) {
  require is_match(one, drawing, lot, limit, quotes), is_multiplied(many, one, count)

  claim is_match(many, drawing, lot * count, limit, quotes)

  matches_multiplied(drawing, many, one, lot, count)
}

proof fn matches_multiplied(
  drawing: Drawing,
  many: [Holding],
  one: [Holding],
  lot: Int,
  count: Int,
) {
  require drawing.is_matched_by(one, lot), is_multiplied(many, one, count)

  claim drawing.is_matched_by(many, lot * count)

  spec points = drawing.points
  prove every price: FinalPrice {
    every end in 1..points.size { drawing.is_met(end, lot * count, price, pays(many, price)) }
  } by {
    pays_multiplied(many, one, count, price)
  }
}

proof fn pays_multiplied(many: [Holding], one: [Holding], count: Int, price: FinalPrice) {
  require is_multiplied(many, one, count)

  claim pays(many, price) == pays(one, price) * count

  if not many.is_empty() {
    spec last = many.size - 1
    pays_multiplied(many[..last], one[..last], count, price)
    prove many[last].pays(price) == one[last].pays(price) * count
  }
}

proof fn totals_multiplied(many: [Holding], one: [Holding], count: LotCount, quotes: Quotes) {
  require is_multiplied(many, one, count)

  claim contract_count(many) == contract_count(one) * count
  claim quotes.charge_all(many) == quotes.charge_all(one) * count

  if not many.is_empty() {
    spec last = many.size - 1
    totals_multiplied(many[..last], one[..last], count, quotes)
    prove contracts_held(many[last]) == contracts_held(one[last]) * count
    prove quotes.charge(many[last]) == quotes.charge(one[last]) * count
  }
}
