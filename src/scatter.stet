// Learns how much bottles differ by chance. Each product has its own scatter, and each nozzle has a
// multiple of that, so a foamy product doesn't send twelve good nozzles for servicing.
//
// Variances here are of a weight's logarithm, so 0.005 squared is a scatter of about 0.5%.
import ./running { Average, median, square }
import ./units { NozzleNumber, fewest_nozzles }

const assumed_deviation = 0.005  // This is used until a product's bottles have been compared.
const service_ratio = 2.0

// These are in degrees of freedom, of which a sample of n bottles has n - 1.
const product_memory = 40.0
const nozzle_memory = 24.0
const benefit_of_doubt = 4.0

// One sample counts as at most this many times the product's scatter, since it may have a typo.
const wildest_ratio = 4.0

// A spread is between the bottles of its nozzle's first sample in the batch, or of a later one,
// which is a reweigh. Or it's between a lone bottle and the sample before it.
pub type Origin = first_sample | reweigh | lone_bottle

// The variance that was seen in one sample.
pub data Spread { variance: F64, freedom: F64, origin: Origin = :first_sample }

// What a nozzle showed in one batch. It has one of these for each stint, if it was worked on
// meanwhile. `is_listed` says whether it needed a service before the batch.
pub data NozzleSpreads { nozzle: NozzleNumber, is_listed: Bool, spreads: [Spread] }

pub type ProductScatter { log_variance: Average }

pub fn ProductScatter.new() -> ProductScatter {
  ProductScatter { log_variance: Average { value: square(assumed_deviation).ln(), weight: 1.0 } }
}

pub fn ProductScatter.variance(self) -> F64 { @log_variance.value.exp() }

// Learns from a batch, whose sampled nozzles are given in order. It goes by the median of their
// spreads.
//
// **An erratic nozzle mustn't pass for the product,** however often it's weighed, or it would hide
// the others' shortfalls. The three functions below are the whole of that rule.
pub fn ProductScatter.learn(edit self, sampled: [NozzleSpreads]) {
  counted = @without_erratic_reweighs(without_unopposed_listed(sampled))
  spreads = counted.flat_map(own => own)
  middle = median_variance(spreads) else return
  variance = min(middle, @most_believable(counted))

  // A median tells about 40% as much as a mean would.
  @log_variance.add(variance.ln(), 0.4 * spreads.sum(spread => spread.freedom), product_memory)
}

// Returns a list for each nozzle, however many stints it had. One that's listed for servicing
// counts only if enough nozzles showed their scatter to outvote it.
fn without_unopposed_listed(sampled: [NozzleSpreads]) -> List<List<Spread>> {
  nozzles = sampled.chunks_by(each => each.nozzle)
  can_outvote =
    nozzles.count(stints => stints.any(each => not each.spreads.is_empty())) >= fewest_nozzles
  nozzles.map(stints => {
    var spreads = List<Spread>()
    for own in stints {
      if can_outvote or not own.is_listed { spreads.extend(own.spreads) }
    }

    spreads
  })
}

// A nozzle keeps all of its spreads only if it's seen to be steady, which is to scatter too little
// to call for a service. Any other keeps the first that isn't a reweigh's. The rest are about that
// nozzle, and would make the batch count for more than the other nozzles have shown.
fn ProductScatter.without_erratic_reweighs(self, nozzles: [List<Spread>]) -> List<List<Spread>> {
  // A nozzle that showed no scatter, as with single bottles, ranks lowest. So the only one with
  // larger samples can't be its own standard.
  variances = nozzles.map(own => median_variance(own) else 0.0)

  // A nozzle that was sampled alone is compared with the product's history. If half or more showed
  // no scatter, then this is 0, and none of them is seen to be steady.
  typical = if nozzles.size < 2 {
    @variance()
  } else {
    variances.sorted_by(each => each)[(nozzles.size - 1) / 2]
  }

  List.filled_by(nozzles.size, at => {
    is_seen_steady = variances[at] < square(service_ratio) * typical
    if is_seen_steady { return copy nozzles[at] }
    if nozzles[at].first_where(spread => spread.origin != :reweigh) is some(first) {
      [first]
    } else {
      []
    }
  })
}

// Returns the most variance that these nozzles, which have at least one spread, can show of the
// product.
fn ProductScatter.most_believable(self, nozzles: [List<Spread>]) -> F64 {
  // One nozzle may have most of the spreads, so it's no more than what most nozzles have shown.
  widest = nozzles.filter_map(own => own.map(spread => spread.implied_variance()).max())
  shown = median(widest) else panic("there's a spread")

  // It takes three spreads to outvote a wild one.
  can_outvote = nozzles.sum(own => own.size) >= 3
  if can_outvote { shown } else { min(shown, square(wildest_ratio) * @variance()) }
}

fn median_variance(spreads: [Spread]) -> F64? {
  median(spreads.map(spread => spread.implied_variance()))
}

// Returns the true variance of which this would be a median sample.
fn Spread.implied_variance(self) -> F64 { @variance / median_share(@freedom) }

// Half of all samples show less than this share of the true variance (Wilson and Hilferty).
fn median_share(freedom: F64) -> F64 { (1.0 - 2.0 / (9.0 * freedom)).powi(3) }

pub type NozzleScatter { variance_ratio: Average }

pub fn NozzleScatter.new() -> NozzleScatter {
  NozzleScatter { variance_ratio: Average { value: 1.0, weight: benefit_of_doubt } }
}

pub fn NozzleScatter.learn(edit self, spreads: [Spread], product: ProductScatter) {
  for spread in spreads {
    ratio = min(spread.variance / product.variance(), square(wildest_ratio))
    @variance_ratio.add(ratio, spread.freedom, nozzle_memory)
  }
}

// Returns how many times wider this nozzle scatters than a typical one.
pub fn NozzleScatter.ratio(self) -> F64 { @variance_ratio.value.sqrt() }

pub fn NozzleScatter.needs_service(self) -> Bool { @ratio() >= service_ratio }

// Returns the variance to expect of one bottle. A nozzle's lucky streak doesn't lower it.
pub fn NozzleScatter.normal_variance(self, product: ProductScatter) -> F64 {
  product.variance() * max(1.0, @variance_ratio.value)
}
