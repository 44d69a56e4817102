import ../rules/curve { by_week }

fn ticks_for(kg: u16) -> List<Int> {
  Scale.fitting([by_week(_ => 0), by_week(_ => Int(kg) * 1000)]).ticks().map(it => it / 1000)
}

expect ticks_for(0) == [1]
expect ticks_for(140) == [50, 100, 150]
expect ticks_for(499) == [100, 200, 300, 400, 500]
expect ticks_for(500) == [200, 400, 600]
expect ticks_for(1581) == [500, 1000, 1500, 2000]
