// Turns what a nozzle is known to deliver into a dial setting. All of this arithmetic is exact.
import ./units { Density, Grams, Label, Percent, Steps }

// A nozzle delivers this weight at this setting, and in proportion at any other.
pub data Fill { weight: Grams, setting: Steps }

// What a batch has to be filled to, and the highest setting that there is to do it with.
pub data Goal { label: Label, margin: Percent, density: Density, dial_max: Steps }

// The labeled amount plus the margin, as a weight, in hundred-millionths of a milligram.
spec fn exact_target(goal: Goal) -> Int {
  grams_per_unit = if goal.label.unit == :ml { goal.density.units } else { 10_000 }
  goal.label.amount.units * grams_per_unit * (10_000 + goal.margin.units)
}

// Returns the weight of the labeled amount plus the margin.
pub fn Goal.target(self) -> Grams {
  // It's rounded up to the next milligram, and never down.
  claim result.units * 100_000_000 >= exact_target(self)
  claim (result.units - 1) * 100_000_000 < exact_target(self)

  density: Density = match @label.unit {
    :ml => @density
    :g => 1
  }

  scaled = @label.amount.units * density.units * (10_000 + @margin.units)
  Grams.units(scaled.ceil_div(100_000_000))
}

// Whether a nozzle that delivers `fill` would reach the target at this setting.
pub spec fn reaches(fill: Fill, setting: Int, goal: Goal) -> Bool {
  fill.weight.units * setting >= goal.target().units * fill.setting
}

// A setting to put on the dial. Only this module can make one.
pub type Recommendation {
  pub readonly setting: Steps,
  pub readonly fill: Fill,
  pub readonly goal: Goal,
}
  // **Never under.** It's on the dial, and aims at the labeled amount plus the margin, or above.
  claim @setting <= @goal.dial_max
  claim reaches(@fill, @setting, @goal)

// Returns the lowest setting that reaches the target, or none if the dial doesn't go that high.
pub fn recommend(fill: Fill, goal: Goal) -> Recommendation? {
  claim (result is none) == not reaches(fill, goal.dial_max, goal)
  claim if result is some(chosen) { chosen.fill == fill and chosen.goal == goal }

  // **No giveaway.** One step less would fall short.
  claim if result is some(chosen) { not reaches(fill, chosen.setting - 1, goal) }

  needed = goal.target().units * fill.setting
  if fill.weight.units * goal.dial_max < needed { return none }
  Recommendation { setting: needed.ceil_div(fill.weight.units), fill, goal }
}

// Returns the weight that the setting is expected to deliver.
pub fn Recommendation.aim(self) -> units.Thousandths {
  claim result >= @goal.target()

  units.Thousandths.units(@fill.weight.units * @setting / @fill.setting)
}

// The harm, in the buyer's terms: the aim is never less than what the label promises.
pub proof fn label_is_honored(chosen: Recommendation) {
  claim if chosen.goal.label.unit == :g { chosen.aim() >= chosen.goal.label.amount }
  claim if chosen.goal.label.unit == :ml {
    chosen.aim().units * 10_000 >= chosen.goal.label.amount.units * chosen.goal.density.units
  }
}
