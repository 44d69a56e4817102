import ../rules/curve { by_week }
import ./scale { Scale }

const chart = Plot { scale: Scale { top: 100, step: 50 } }

fn level(amount: Grams) -> Curve { by_week(_ => amount) }

fn at_midsummer(text: Str, amount: Grams) -> Wish {
  Wish.for_line(text, :growth, level(amount), by_week(week => 50 - (week - 26).abs()))
}

fn spots(wishes: [Wish], lines: [Curve]) -> List<(Int, Int)> {
  place(chart, wishes, lines).map(it => (Int(it.week), Int(it.amount)))
}

test "a name moves aside for an earlier one, unless they're at different heights" {
  wishes = [at_midsummer("Rape", 0), at_midsummer("Kale", 2), at_midsummer("Oats", 60)]
  expect spots(wishes, []).map(it => it.0) == [26, 21, 26]
}

test "names can be asked to keep further apart" {
  wishes = [at_midsummer("Rape", 0), at_midsummer("Kale", 2)]
  expect place(chart, wishes, [], spacing: 3).map(it => Int(it.week)) == [26, 18]
}

test "a name goes under its line if another line runs just above" {
  expect spots([at_midsummer("Rape", 50)], [level(50)]) == [(26, 55)]
  expect spots([at_midsummer("Rape", 50)], [level(50), level(57)]) == [(26, 45)]
}

test "an area is named in its middle, unless it's too thin to see" {
  expect spots([Wish.for_band("Lost", :loss, level(20), level(21))], []).is_empty()
  expect spots([Wish.for_band("Lost", :loss, level(20), level(60))], []).map(it => it.1) == [40]
  expect spots([Wish.for_band("Lost", :loss, level(60), level(20))], []).is_empty()
}
