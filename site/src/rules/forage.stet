// Something to sow, and what a hectare of it gives in its sowing year and in a settled one.
import ./calendar { Stretch, Week, week_after, weeks_in_year }
import ./catalog { Entry }
import ./curve { Curve, by_week }
import ./farm { Drainage, Paddock }

pub table Family | label: Str {
  grass          | "Grass"
  legume         | "Legume"
  herb           | "Herb"
  mixture        | "Mixture"
  crop           | "Grazing crop"
}

pub table Lifespan | label: Str {
  annual           | "One season"
  short            | "2 to 4 years"
  long             | "5 years or more"
}

pub table Rest | label: Str {
  short        | "Up to 3 weeks"
  medium       | "4 to 5 weeks"
  long         | "6 weeks or more"
  grazed_once  | "Grazed only once"
}

pub type Years = Int where it >= 1
pub type Percent = Int where 0 <= it <= 100

pub data Forage {
  entry: Entry,  // This is how a pin or the plan names it.
  key name: Text,
  family: Family,
  soils: List<Drainage>,
  years: Years,
  rest_weeks: Int?,       // This is none for a crop that doesn't grow back.
  establishing: Stretch,  // It runs from sowing until the week before the first grazing.
  first_year_percent: Percent,
  full_growth: Curve,
  note: Text,
}

pub fn Forage.is_annual(self) -> Bool { @years == 1 }

pub fn Forage.first_grazing(self) -> Week { week_after(@establishing.last(), 1) }

pub fn Forage.suits(self, paddock: Paddock) -> Bool { @soils.has(paddock.drainage) }

pub fn Forage.lifespan(self) -> Lifespan {
  match @years {
    1 => :annual
    2..=4 => :short
    else => :long
  }
}

pub fn Forage.rest(self) -> Rest {
  weeks = @rest_weeks else return :grazed_once
  if weeks <= 3 { :short } else if weeks <= 5 { :medium } else { :long }
}

// The sowing year is the 52 weeks from the day of sowing, so an autumn sowing's wait is all in it.
pub fn Forage.sowing_year(self) -> Curve {
  claim every week in 0..weeks_in_year {
    if @establishing.has(week) {
      result[week] == 0
    } else {
      result[week] == @full_growth[week] * @first_year_percent / 100
    }
  }

  by_week(week => if @establishing.has(week) {
    0
  } else {
    @full_growth[week] * @first_year_percent / 100
  })
}

// An annual never settles. It's sown again each year, and has the same wait each time.
pub fn Forage.settled_year(self) -> Curve {
  claim result == if @years == 1 { @sowing_year() } else { @full_growth }

  // She's never promised more in the sowing year than in a settled one.
  claim if @sowing_year() returns sowing {
    every week in 0..weeks_in_year { sowing[week] <= result[week] }
  }

  if @is_annual() { @sowing_year() } else { @full_growth }
}
