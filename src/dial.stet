// Turns what a nozzle is known to deliver into a dial setting. All of this arithmetic is exact.
import ./units { Density, Grams, Label, Percent, Steps }

// A nozzle delivers this weight at this setting, and in proportion at any other.
pub data Fill { weight: Grams, setting: Steps }

// What a batch has to be filled to, and the highest setting that there is to do it with.
pub data Goal { label: Label, margin: Percent, density: Density, dial_max: Steps }

// The labeled amount plus the margin, as a weight, in hundred-millionths of a milligram.
spec fn exact_target(goal: Goal) -> Int {
  grams_per_unit = if goal.label.unit == :ml { goal.density.units } else { 10_000 }
  goal.label.amount.units * grams_per_unit * (10_000 + goal.margin.units)
}

// Returns the weight of the labeled amount plus the margin.
pub fn Goal.target(self) -> Grams {
  // It's rounded up to the next milligram, and never down.
  claim result.units * 100_000_000 >= exact_target(self)
  claim (result.units - 1) * 100_000_000 < exact_target(self)

  density: Density = match @label.unit {
    :ml => @density
    :g => 1
  }

  scaled = @label.amount.units * density.units * (10_000 + @margin.units)
  Grams.units(scaled.ceil_div(100_000_000))
}

// Whether a nozzle that delivers `fill` would reach the target at this setting.
pub spec fn reaches(fill: Fill, setting: Int, goal: Goal) -> Bool {
  fill.weight.units * setting >= goal.target().units * fill.setting
}

// A setting to put on the dial. Only this module can make one.
pub type Recommendation {
  pub readonly setting: Steps,
  pub readonly fill: Fill,
  pub readonly goal: Goal,
}
  // **Never under.** It's on the dial, and aims at the labeled amount plus the margin, or above.
  claim @setting <= @goal.dial_max
  claim reaches(@fill, @setting, @goal)

// Returns the lowest setting that reaches the target, or none if the dial doesn't go that high.
pub fn recommend(fill: Fill, goal: Goal) -> Recommendation? {
  claim (result is none) == not reaches(fill, goal.dial_max, goal)
  claim if result is some(chosen) { chosen.fill == fill and chosen.goal == goal }

  // **No giveaway.** One step less would fall short.
  claim if result is some(chosen) { not reaches(fill, chosen.setting - 1, goal) }

  needed = goal.target().units * fill.setting
  if fill.weight.units * goal.dial_max < needed { return none }
  Recommendation { setting: needed.ceil_div(fill.weight.units), fill, goal }
}

// Returns the weight that the setting is expected to deliver.
pub fn Recommendation.aim(self) -> units.Thousandths {
  claim result >= @goal.target()

  units.Thousandths.units(@fill.weight.units * @setting / @fill.setting)
}

// The harm, in the buyer's terms: the aim is never less than what the label promises.
pub proof fn label_is_honored(chosen: Recommendation) {
  claim if chosen.goal.label.unit == :g { chosen.aim() >= chosen.goal.label.amount }
  claim if chosen.goal.label.unit == :ml {
    chosen.aim().units * 10_000 >= chosen.goal.label.amount.units * chosen.goal.density.units
  }
}

pub type Correction =
  | within_scatter
  | nearest_step  // It's over the target, but one step less might be under.
  | change(Recommendation)
  | out_of_reach

// Returns how many steps count as a small change: 5%, or one step on a coarse dial. No cut is
// larger. A raise may be, since stopping short would aim below the target.
pub fn small_change(setting: Steps) -> Int { max(1, setting / 20) }

// Decides what to do about a nozzle whose bottles averaged `fill`. `scatter` is how far such an
// average normally strays by chance.
pub fn correct(fill: Fill, scatter: Grams, goal: Goal) -> Correction {
  require fill.setting <= goal.dial_max

  // **No chasing.** A difference within normal scatter is left alone.
  claim (result is :within_scatter)
    == (goal.target() - scatter <= fill.weight <= goal.target() + scatter)

  // **No short fills.** A larger shortfall gets the least raise that mends it, if there is one.
  claim if fill.weight < goal.target() - scatter and reaches(fill, goal.dial_max, goal) {
    result is :change(to) and to.setting > fill.setting and not reaches(fill, to.setting - 1, goal)
  }

  claim (result is :out_of_reach)
    == (fill.weight < goal.target() - scatter and not reaches(fill, goal.dial_max, goal))

  // A new setting is judged by these bottles and this goal.
  claim if result is :change(to) { to.fill == fill and to.goal == goal }

  // **Small cuts.** An overfill is never raised, and is cut by one step or by at most 5%.
  claim if result is :change(to) and fill.weight >= goal.target() {
    cut = fill.setting - to.setting
    cut == 1 or 0 < cut * 20 <= fill.setting
  }

  // It's cut just when one step less would do, even if these bottles were heavy by chance.
  claim if fill.weight > goal.target() + scatter {
    (result is :change(_))
      == ((fill.weight - scatter).units * (fill.setting - 1) >= goal.target().units * fill.setting)
  }

  difference = fill.weight - goal.target()
  if difference < -scatter {
    :change(recommend(fill, goal) else return :out_of_reach)
  } else if difference > scatter {
    trim_overfill(fill, scatter, goal)
  } else {
    :within_scatter
  }
}

fn trim_overfill(fill: Fill, scatter: Grams, goal: Goal) -> Correction {
  require fill.setting <= goal.dial_max, fill.weight - scatter > goal.target()

  if lowest_setting(fill, scatter, goal) >= fill.setting { return :nearest_step }

  // Bottles that call for a cut tend to be heavy partly by chance, so the cut stops a little short.
  wanted = lowest_setting(fill, scatter.div(3, :ceiling), goal)
  :change(Recommendation {
    setting: max(wanted, fill.setting - small_change(fill.setting)),
    fill,
    goal,
  })
}

// Returns the lowest setting that would reach the target if the bottles had weighed `doubt` less.
fn lowest_setting(fill: Fill, doubt: Grams, goal: Goal) -> Int {
  require fill.weight > doubt

  (goal.target().units * fill.setting).ceil_div((fill.weight - doubt).units)
}
