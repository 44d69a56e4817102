// A farm's figures, just as the farmer entered them. All feed is counted as dry matter.
import json { Json }
import unicode
import ./curve { Curve, by_week, from_months }

pub type Tenths = Decimal(1)
pub type Hundredths = Decimal(2)

// The limits are far beyond any real farm's. They catch a figure that's in the wrong unit.
pub const max_growth: Tenths = 200.0
pub const max_intake: Tenths = 10.0

pub type Ewes = Int where 1 <= it <= 100_000, "Enter a whole number from 1 to 100,000."
pub type Hectares = Hundredths where 0.1 <= it <= 10_000.0, "Enter from 0.1 to 10,000 hectares."

// Kilograms that a hectare grows in a day.
pub type GrowthRate = Tenths where 0.0 <= it <= max_growth, "Enter from 0 to 200 kg."

// Kilograms that a ewe eats in a day, along with her lambs.
pub type Intake = Tenths where 0.0 <= it <= max_intake, "Enter from 0 to 10 kg."

pub table Drainage | label: Str      | ground: Str {
  free             | "Free-draining" | "free-draining"
  moderate         | "Moderate"      | "moderately drained"
  wet              | "Heavy and wet" | "heavy, wet"
}

pub data Flock { ewes: Ewes, monthly_intake: [Intake; 12] }

pub data Paddock {
  key id: Text,
  name: Text,
  area: Hectares,
  drainage: Drainage,
  monthly_growth: [GrowthRate; 12],
}

pub Paddock is Json {
  version = 2
  fn upgrade(take old: PaddockV1) -> Paddock {
    Paddock {
      id: old.id,
      name: old.name,
      area: Hundredths.units(old.area.units * 10),
      drainage: old.drainage,
      monthly_growth: old.monthly_growth,
    }
  }
}

// A paddock as it was saved when its area had one decimal.
data PaddockV1 {
  key id: Text,
  name: Text,
  area: HectaresV1,
  drainage: Drainage,
  monthly_growth: [GrowthRate; 12],
}

pub PaddockV1 is Json
type HectaresV1 = Tenths where 0.1 <= it <= 10_000.0

pub data Farm { flock: Flock, paddocks: List<Paddock> }
pub Farm is Json { is_saved = true }

pub fn Flock.demand(self) -> Curve {
  from_months(@monthly_intake.map(kg => kg.units * 100 * @ewes))
}

// What a hectare of the paddock grows now.
pub fn Paddock.each_hectare(self) -> Curve {
  from_months(@monthly_growth.map(kg => kg.units * 100))
}

// What the whole paddock grows now.
pub fn Paddock.sward(self) -> Curve { @yield_at(@each_hectare()) }

// What the whole paddock would grow, if each hectare grew this much.
pub fn Paddock.yield_at(self, each_hectare: Curve) -> Curve {
  by_week(week => each_hectare[week] * @area.units / 100)
}

pub fn Farm.area(self) -> Hundredths {
  Hundredths.units(@paddocks.sum(paddock => paddock.area.units))
}

// Replaces the paddock that has the same id. If there's none, it goes in at `position`, or at the
// end.
pub fn Farm.put(edit self, paddock: Paddock, position: Size? = none) {
  claim @flock == old @flock and @paddocks.has(paddock)

  // Saving one paddock never changes, drops or reorders her others.
  claim @paddocks.filter(it => it.id != paddock.id)
    == (old @paddocks).filter(it => it.id != paddock.id)

  // One that she has edited isn't counted twice.
  claim @paddocks.size
    == (old @paddocks).size + if (old @paddocks).any(it => it.id == paddock.id) { 0 } else { 1 }

  if @paddocks.find_where(it => it.id == paddock.id) is some(at) {
    @paddocks[at] = paddock
  } else {
    @paddocks.insert(min(position else @paddocks.size, @paddocks.size), paddock)
  }
}

// Paddocks are picked and recommended by name, so each needs its own.
pub fn Farm.has_other_named(self, name: Str, id: Str) -> Bool {
  @paddocks.any(other => other.id != id and name_key(other.name) == name_key(name))
}

// Only what she can see counts. The page draws a run of spaces as one, and some characters not at
// all.
pub fn name_key(name: Str) -> Text {
  visible = unicode.split_where(name, unicode.is_default_ignorable).join("")
  unicode.name_key(unicode.words(visible).join(" "))
}

// Gives what `put_back` needs to undo it, or none if the paddock has already gone.
pub fn Farm.remove(edit self, id: Str) -> (Paddock, Size)? {
  claim @flock == old @flock
  claim @paddocks.filter(it => it.id != id) == (old @paddocks).filter(it => it.id != id)

  position = try @paddocks.find_where(it => it.id == id)
  (@paddocks.remove(position), position)
}

// Undoes a removal. If another paddock has taken the name since, this one gets a number after it.
pub fn Farm.put_back(edit self, paddock: Paddock, position: Size) {
  claim @flock == old @flock and @paddocks.any(it => it.id == paddock.id)

  // Undo never costs her anything that's in the farm.
  claim every kept in old @paddocks { @paddocks.has(kept) }

  if @paddocks.any(it => it.id == paddock.id) { return }
  var name = paddock.name, number = 1
  while @has_other_named(name, paddock.id) {
    number += 1
    name = "{paddock.name} {number}"
  }

  @put(Paddock { ..paddock, name }, position: position)
}
