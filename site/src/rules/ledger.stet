// Grazing days that reseeding gains and loses, in a year of a trial or of the plan.
import ./budget { Budget, DayTenths }
import ./calendar { Stretch, Week }

pub data Ledger {
  hay_before: DayTenths = 0,
  gained: DayTenths = 0,
  lost_establishing: DayTenths = 0,
  lost_otherwise: DayTenths = 0,
  hay_after: DayTenths = 0,
}

pub fn Ledger.net(self) -> DayTenths { @gained - @lost_establishing - @lost_otherwise }

pub fn Ledger.between(
  before: Budget,
  after: Budget,
  stretch: Stretch,
  is_establishing: pure fn(Week) -> Bool,
) -> Ledger {
  claim result.hay_before == before.hay_in(stretch) and result.hay_after == after.hay_in(stretch)
  claim result.net() == result.hay_before - result.hay_after
  claim result.gained >= 0 and result.lost_establishing >= 0 and result.lost_otherwise >= 0
  claim result.gained <= result.hay_before
  claim result.gained == stretch.weeks().sum(week => max(before.hay(week) - after.hay(week), 0))
  claim result.lost_establishing == stretch.weeks()
    .sum(week => if is_establishing(week) { max(after.hay(week) - before.hay(week), 0) } else { 0 })

  var ledger = Ledger {}
  weeks = stretch.weeks()
  for at, week in weeks {
    invariant ledger.gained == weeks[..at].sum(it => max(before.hay(it) - after.hay(it), 0))
    invariant ledger.lost_establishing == weeks[..at].sum(it => if is_establishing(it) {
      max(after.hay(it) - before.hay(it), 0)
    } else {
      0
    })

    (was, now) = (before.hay(week), after.hay(week))
    ledger.hay_before += was
    ledger.hay_after += now
    if now <= was {
      ledger.gained += was - now
    } else if is_establishing(week) {
      ledger.lost_establishing += now - was
    } else {
      ledger.lost_otherwise += now - was
    }
  }

  ledger
}
