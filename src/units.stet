// The quantities that the plant measures. They're exact, so that no rounding can put an aim below
// its target. The ranges are far wider than any bottling line needs.

pub const nozzle_count = 12

// It takes this many nozzles to outvote one that has failed.
pub const fewest_nozzles = 3

pub type NozzleNumber = Int where 1 <= it <= nozzle_count
pub type Steps = Int where 1 <= it <= 1_000_000

pub type Thousandths = Decimal(3)
pub type Grams = Thousandths where 0 <= it <= 1_000_000_000
pub type Amount = Thousandths where 0.001 <= it <= 100_000

pub type Hundredths = Decimal(2)
pub type Percent = Hundredths where 0 <= it <= 100
pub type Celsius = Hundredths where -20 <= it <= 150

pub type TenThousandths = Decimal(4)
pub type Density = TenThousandths where 0.1 <= it <= 5        // In grams for each milliliter.
pub type Flow = TenThousandths where 0.0001 <= it <= 100_000  // In milliliters for each dial step.

pub type Unit = ml | g

pub Unit is Shown, FromText {
  misfit = "must be ml or g"

  fn text(self) -> Text { @name }
  fn read(text: Str) -> Unit? { Unit.from_name(text.lower_ascii()) }
}

pub data Label { amount: Amount, unit: Unit }
