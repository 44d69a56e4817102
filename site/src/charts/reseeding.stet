// What a before-and-after chart shows. Its areas are defined only here, for both their paths and
// their names, so that a name can't miss its area.
import ../rules/budget { Budget }
import ../rules/curve { Curve, greater, lesser }
import ./plot { Band }

// What the flock needs from the whole farm or from one paddock, and what that grows.
pub data Reseeding { needed: Curve, before: Curve, after: Curve }

// Reseeding doesn't change what the flock eats.
pub fn Reseeding.of_farm(before: Budget, after: Budget) -> Reseeding {
  Reseeding { needed: before.demand, before: before.supply, after: after.supply }
}

// Only grass that the flock would eat is gained or lost.
pub fn Reseeding.gain(self) -> Band { Band { lower: @before, upper: lesser(@after, @needed) } }

pub fn Reseeding.loss(self) -> Band { Band { lower: @after, upper: lesser(@before, @needed) } }

// It's hay both before and after.
pub fn Reseeding.gap(self) -> Band { Band { lower: greater(@before, @after), upper: @needed } }

// A small chart paints all of the hay that she needs before, and then the gain over its foot. So
// what shows of this is `gap`.
pub fn Reseeding.gap_under_gain(self) -> Band { Band { lower: @before, upper: @needed } }
