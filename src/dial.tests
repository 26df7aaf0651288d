// 200 ml and 2% more, at 1.05 g/ml, weigh 214.2 g.
const shampoo = Goal {
  label: Label { amount: 200, unit: :ml },
  margin: 2,
  density: 1.05,
  dial_max: 999,
}

fn setting_for(weight: Grams, setting: Steps) -> Steps? {
  recommend(Fill { weight, setting }, shampoo)?.setting
}

test "density counts only for a label in milliliters" {
  expect shampoo.target() == 214.2
  expect Goal { ..shampoo, label: Label { amount: 200, unit: :g } }.target() == 204
}

test "a target between two milligrams is rounded up" {
  expect Goal { ..shampoo, label: Label { amount: 1, unit: :ml }, density: 1.0001 }.target()
    == 1.021
}

test "a setting is rounded up, unless it meets the target exactly" {
  expect setting_for(214.2, 400) == 400
  expect setting_for(214.199, 400) == 401
  expect setting_for(200, 400) == 429
  expect setting_for(5000, 1) == 1
}

test "there's no setting if the dial can't reach the target" {
  expect setting_for(214.2, 999) == 999
  expect setting_for(214.199, 999) is none
  expect setting_for(0, 400) is none
}

// Returns the setting that a nozzle ends up at, when normal scatter is 0.9 g.
fn corrected(weight: Grams, setting: Steps) -> Steps {
  match correct(Fill { weight, setting }, 0.9, shampoo) {
    :change(to) => to.setting
    :within_scatter | :nearest_step | :out_of_reach => setting
  }
}

test "a difference within scatter is left alone, right up to its edge" {
  weight: Grams = each(213.3, 214.2, 215.1)
  expect correct(Fill { weight, setting: 400 }, 0.9, shampoo) is :within_scatter
}

test "a shortfall is raised all the way to the target" {
  expect corrected(213.299, 400) == 402
  expect corrected(150, 400) == 572
  expect correct(Fill { weight: 80, setting: 400 }, 0.9, shampoo) is :out_of_reach
}

test "an overfill is cut with caution, and by at most 5%" {
  expect corrected(218.2, 400) == 394  // The bottles alone would allow 393.
  expect corrected(218.2, 990) == 974  // They would allow 972.
  expect corrected(216, 960) == 954
  expect corrected(300, 400) == 380
  expect corrected(300, 10) == 9
}

test "an overfill stays if the step below might be short" {
  expect correct(Fill { weight: 220, setting: 40 }, 0.9, shampoo) is :nearest_step
  expect correct(Fill { weight: 900, setting: 1 }, 0.9, shampoo) is :nearest_step
  expect corrected(221, 40) == 39
}
