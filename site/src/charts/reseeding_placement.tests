import ../rules/curve { by_week }
import ./scale { Scale }

const chart = Plot { scale: Scale { top: 100, step: 50 } }

fn level(amount: Grams) -> Curve { by_week(_ => amount) }

fn strip(bottom: Grams, top: Grams) -> Band { Band { lower: level(bottom), upper: level(top) } }

fn at_midsummer(text: Str, amount: Grams) -> Wish {
  Wish.for_line(text, :growth, level(amount), by_week(week => 50 - (week - 26).abs()))
}

fn spots(wishes: [Wish], lines: [Curve]) -> List<(Int, Int)> {
  place(chart, wishes, lines).map(it => (Int(it.week), Int(it.amount)))
}

test "a name moves aside for an earlier one, unless they're at different heights" {
  wishes = [at_midsummer("Rape", 0), at_midsummer("Kale", 2), at_midsummer("Oats", 60)]
  expect spots(wishes, []).map(it => it.0) == [26, 19, 26]
}

test "a name goes under its line if another line runs just above" {
  expect spots([at_midsummer("Rape", 50)], [level(50)]) == [(26, 55)]
  expect spots([at_midsummer("Rape", 50)], [level(50), level(57)]) == [(26, 45)]
}

test "an area is named in its middle, unless it's too thin to see" {
  expect spots([Wish.for_band("Lost", :loss, strip(20, 21))], []).is_empty()
  expect spots([Wish.for_band("Lost", :loss, strip(20, 60))], []).map(it => it.1) == [40]
  expect spots([Wish.for_band("Lost", :loss, strip(60, 20))], []).is_empty()
}

// The name of a red strip, which has yellow from its top to `hay_top` and blue from the axis up.
fn lost_between(bottom: Grams, top: Grams, blue_top: Grams, hay_top: Grams) -> (Int, Pointer?)? {
  wishes = [
    Wish.for_band("Lost", :loss, strip(bottom, top)),
    Wish.for_band("Gained", :gain, strip(0, blue_top)),
    Wish.for_band("Still hay", :gap, strip(top, hay_top)),
  ]
  lines = [level(bottom), level(top), level(hay_top)]
  place(chart, wishes, lines)
    .first_where(it => it.text == "Lost")
    .map(it => (Int(it.amount), it.pointer))
}

test "a thin area is named beside it, or else by a pointer from blank paper, or else not at all" {
  expect lost_between(40, 46, 0, 70) == some((35, none))
  expect lost_between(40, 46, 40, 70) == some((75, some(Pointer { from: 70, to: 43 })))
  expect lost_between(40, 46, 40, 95) is none
}

test "names keep clear of a scale's numbers that reach into the chart" {
  vast = Plot { scale: Scale { top: 2_000_000_000, step: 500_000_000 } }
  wish = Wish.for_line("Rape", :growth, level(0), by_week(week => 52 - week))
  expect [chart, vast].map(it => Int(place(it, [wish], [])[0].week)) == [3, 7]
}
