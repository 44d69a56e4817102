import ../rules/curve { by_week }
import ./scale { Scale }

const chart = Plot { scale: Scale { top: 100, step: 50 } }

fn wish_for_midsummer(text: Str, height: Grams) -> Wish {
  Wish {
    text,
    tone: :gap,
    sits_on: by_week(_ => height),
    prefers: by_week(week => 50 - (week - 26).abs()),
  }
}

test "a name moves aside for an earlier one, unless they're at different heights" {
  wishes = [
    wish_for_midsummer("Rape", 10), wish_for_midsummer("Kale", 15), wish_for_midsummer("Oats", 60),
  ]
  expect place(chart, wishes).map(it => it.week) == [26, 20, 26]
}

test "an area that isn't there isn't named" {
  expect place(chart, [Wish { ..wish_for_midsummer("Lost", 0), prefers: by_week(_ => 0) }])
    .is_empty()
}
