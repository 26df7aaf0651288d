// 200 ml and 2% more, at 1.05 g/ml, weigh 214.2 g.
const shampoo = Goal {
  label: Label { amount: 200, unit: :ml },
  margin: 2,
  density: 1.05,
  dial_max: 999,
}

fn setting_for(weight: Grams, setting: Steps) -> Steps? {
  recommend(Fill { weight, setting }, shampoo)?.setting
}

test "density counts only for a label in milliliters" {
  expect shampoo.target() == 214.2
  expect Goal { ..shampoo, label: Label { amount: 200, unit: :g } }.target() == 204
}

test "a target between two milligrams is rounded up" {
  expect Goal { ..shampoo, label: Label { amount: 1, unit: :ml }, density: 1.0001 }.target()
    == 1.021
}

test "a setting is rounded up, unless it meets the target exactly" {
  expect setting_for(214.2, 400) == 400
  expect setting_for(214.199, 400) == 401
  expect setting_for(200, 400) == 429
  expect setting_for(5000, 1) == 1
}

test "there's no setting if the dial can't reach the target" {
  expect setting_for(214.2, 999) == 999
  expect setting_for(214.199, 999) is none
  expect setting_for(0, 400) is none
}
