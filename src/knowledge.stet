// What has been learned about the line. The model is
//
//     level = product's flow + nozzle's bias + product's temperature effect * degrees
//
// in the logarithmic levels of reading.stet. Each term has an estimate of its own. A bias is
// learned by comparing nozzles in the same batch, and the temperature effect by comparing a product
// with itself, so that none of them takes the blame for another.
//
// Only this module's parts change the estimates: stints for maintenance, and the others for a
// batch.
import ./effect { Effect, borrowed_from }
import ./reading { Conditions, Reading }
import ./records { Batch, Maintenance, Sample }
import ./running { Dispute, Estimate, consensus, median, square }
import ./scatter { NozzleScatter, NozzleSpreads, ProductScatter }
import ./tried { Tried }
import ./units { Amount, Celsius, NozzleNumber, fewest_nozzles, nozzle_count }

part knowledge/stints, knowledge/learning, knowledge/levels

// These are standard deviations. A drift is a lasting change from one batch to the next, and sets
// how soon old batches are forgotten. A wobble passes with its batch.
const new_bias_doubt = 0.05
const serviced_bias_doubt = 0.01
const bias_drift = 0.0004
const bias_wobble = 0.001
const flow_drift = 0.0015
const flow_wobble = 0.005

// This is the same, for each degree.
const effect_wobble = 0.001

// How far the whole line may wander during a batch, for reasons other than temperature.
const line_wander = 0.003

// `is_learned`, here and in a product, says that its estimate has been sure at some time.
pub data Nozzle {
  bias: Estimate,
  scatter: NozzleScatter,
  batches: Int,
  is_learned: Bool = false,
  dispute: Dispute? = none,
  is_serviced_since_weighed: Bool = false,
}

// Whether a batch disagreed with the estimate, and none has made it sure again since. It isn't
// enough that one has agreed, since a vague batch agrees with anything.
pub fn Nozzle.is_unsettled(self) -> Bool { @dispute is not none }

// Whether a product or another nozzle can be measured against it.
fn Nozzle.is_yardstick(self) -> Bool { @is_learned and not @is_unsettled() }

pub fn Nozzle.new() -> Nozzle {
  // The claims about a replacement compare with this, so it has to be unlearned itself.
  claim not result.is_learned and result.dispute is none and result.batches == 0
  claim result.bias.value == 0.0

  Nozzle {
    bias: Estimate { value: 0.0, variance: square(new_bias_doubt) },
    scatter: NozzleScatter(),
    batches: 0,
  }
}

// `flow` is the level at `temperature`, which follows the temperatures that the product was run at.
// So it stays true when more is learned about the temperature effect. `standard_number` says which
// of the line's standards it was measured by, and `measured_by` has the nozzles sampled on it since
// then. `tried` and `effect` go back to its first batch, whatever the standard.
pub data KnownProduct {
  flow: Estimate,
  temperature: F64,
  standard_number: Int,
  scatter: ProductScatter,
  batches: Int,
  measured_by: Set<NozzleNumber> = Set(),
  tried: Tried = Tried(),
  effect: Effect = Effect(),
  is_learned: Bool = false,
  dispute: Dispute? = none,
}

pub fn KnownProduct.is_unsettled(self) -> Bool { @dispute is not none }

// Returns the level to expect of a batch, through a nozzle with no bias.
pub fn KnownProduct.expected(self, temperature: F64, effect: Estimate) -> Estimate {
  @flow.plus(effect.times(temperature - @temperature)).widened(flow_wobble)
}

pub type Knowledge {
  pub readonly nozzles: [Nozzle; nozzle_count],
  ended_stints: [List<EndedStint>; nozzle_count],
  pub readonly products: Map<Text, KnownProduct>,
  pub readonly standard_number: Int = 0,  // How often a batch has set the standard for biases.
}

pub fn Knowledge.new() -> Knowledge {
  Knowledge {
    nozzles: [Nozzle(); nozzle_count],
    ended_stints: [List(); nozzle_count],
    products: Map(),
  }
}

pub fn Knowledge.nozzle(self, number: NozzleNumber) -> Nozzle { @nozzles[number - 1] }

pub fn Knowledge.own_effect(self, product_name: Text) -> Estimate? {
  (try @products.get(product_name)).effect.own()
}

// Returns the temperature effect to go by for a product, which needn't have been run.
pub fn Knowledge.effect_of(self, product_name: Text) -> Estimate {
  @own_effect(product_name)
    else borrowed_from(@products.filter_map((_, other) => other.effect.own()?.value))
}

pub spec fn Knowledge.has_measured(self, number: NozzleNumber, product_name: Text) -> Bool {
  @products.get(product_name) is some(product) and product.measured_by.has(number)
}

pub spec fn Knowledge.tried_on(self, product_name: Text) -> Tried {
  @products.get(product_name)?.tried else Tried()
}
