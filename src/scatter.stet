// Learns how much bottles differ by chance. Each product has its own scatter, and each nozzle has a
// multiple of that, so a foamy product doesn't send twelve good nozzles for servicing.
//
// Variances here are of a weight's logarithm, so 0.005 squared is a scatter of about 0.5%.
import ./running { Average, median, square }

const assumed_deviation = 0.005  // This is used until a product's bottles have been compared.
const service_ratio = 2.0

// These are in degrees of freedom, of which a sample of n bottles has n - 1.
const product_memory = 40.0
const nozzle_memory = 24.0
const benefit_of_doubt = 4.0

// One sample counts as at most this many times the product's scatter, since it may have a typo.
const wildest_ratio = 4.0

// The variance that was seen in one sample. A reweigh has several bottles, and isn't its nozzle's
// first sample in the batch.
pub data Spread { variance: F64, freedom: F64, is_reweigh: Bool = false }

pub type ProductScatter { log_variance: Average }

pub fn ProductScatter.new() -> ProductScatter {
  ProductScatter { log_variance: Average { value: square(assumed_deviation).ln(), weight: 1.0 } }
}

pub fn ProductScatter.variance(self) -> F64 { @log_variance.value.exp() }

// Learns from a batch's samples, given a list for each nozzle that was sampled. It goes by
// their median, which a few bad nozzles don't move, however often they're weighed.
pub fn ProductScatter.learn(edit self, nozzles: [List<Spread>]) {
  counted = @without_erratic_reweighs(nozzles)
  spreads = counted.flat_map(own => own)
  var middle = median_variance(spreads) else return

  // The median is of samples, so one nozzle may have most of them. It's no more than what most
  // nozzles have shown.
  widest = counted.filter_map(own => own.map(spread => spread.implied_variance()).max())
  middle = min(middle, median(widest) else panic("there's a sample"))

  // It takes three samples to outvote a wild one.
  if spreads.size < 3 { middle = min(middle, square(wildest_ratio) * @variance()) }

  // A median tells about 40% as much as a mean would.
  @log_variance.add(middle.ln(), 0.4 * spreads.sum(spread => spread.freedom), product_memory)
}

// Keeps only the first sample from a nozzle that scatters enough to call for a service. The rest
// are about that nozzle, and would make the batch count for more than the other nozzles have shown.
fn ProductScatter.without_erratic_reweighs(self, nozzles: [List<Spread>]) -> List<List<Spread>> {
  // Single bottles may show no scatter. Their nozzle then counts as steady, so that the only one
  // with larger samples can't be its own standard.
  variances = nozzles.map(own => median_variance(own) else 0.0)

  // A nozzle that was sampled alone is compared with the product's history.
  typical = if nozzles.size < 2 {
    @variance()
  } else {
    variances.sorted_by(each => each)[(nozzles.size - 1) / 2]
  }

  List.filled_by(nozzles.size, at => {
    is_erratic = variances[at] >= square(service_ratio) * typical
    if not is_erratic { return copy nozzles[at] }
    if nozzles[at].first_where(spread => not spread.is_reweigh) is some(first) {
      [first]
    } else {
      []
    }
  })
}

fn median_variance(spreads: [Spread]) -> F64? {
  median(spreads.map(spread => spread.implied_variance()))
}

// Returns the true variance of which this would be a median sample.
fn Spread.implied_variance(self) -> F64 { @variance / median_share(@freedom) }

// Half of all samples show less than this share of the true variance (Wilson and Hilferty).
fn median_share(freedom: F64) -> F64 { (1.0 - 2.0 / (9.0 * freedom)).powi(3) }

pub type NozzleScatter { variance_ratio: Average }

pub fn NozzleScatter.new() -> NozzleScatter {
  NozzleScatter { variance_ratio: Average { value: 1.0, weight: benefit_of_doubt } }
}

pub fn NozzleScatter.learn(edit self, spreads: [Spread], product: ProductScatter) {
  for spread in spreads {
    ratio = min(spread.variance / product.variance(), square(wildest_ratio))
    @variance_ratio.add(ratio, spread.freedom, nozzle_memory)
  }
}

// Returns how many times wider this nozzle scatters than a typical one.
pub fn NozzleScatter.ratio(self) -> F64 { @variance_ratio.value.sqrt() }

pub fn NozzleScatter.needs_service(self) -> Bool { @ratio() >= service_ratio }

// Returns the variance to expect of one bottle. A nozzle's lucky streak doesn't lower it.
pub fn NozzleScatter.normal_variance(self, product: ProductScatter) -> F64 {
  product.variance() * max(1.0, @variance_ratio.value)
}
