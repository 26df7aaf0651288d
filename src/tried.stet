// The temperatures at which a product has ever been sampled. They're kept by nozzle number, so they
// outlast any maintenance.
import ./records { Sample }
import ./units { Celsius, NozzleNumber, fewest_nozzles, nozzle_count }

// A sample counts as having measured a temperature that's up to this far beyond its own.
const reach: Celsius = 2

// A nozzle has seen the effect of temperature once two of its samples are this far apart.
const least_span: Celsius = 1

// The coldest and the warmest of one nozzle's samples.
pub data Span { coldest: Celsius, warmest: Celsius }

pub type Tried { pub readonly spans: [Span?; nozzle_count] }

pub fn Tried.new() -> Tried { Tried { spans: [none; nozzle_count] } }

// Whether this is the temperature of that nozzle's coldest or warmest sample.
pub spec fn Tried.ends_at(self, nozzle: NozzleNumber, temperature: Celsius) -> Bool {
  @spans[nozzle - 1] is some(span) and (temperature == span.coldest or temperature == span.warmest)
}

pub spec fn Tried.covers(self, nozzle: NozzleNumber, temperature: Celsius) -> Bool {
  @spans[nozzle - 1] is some(span) and span.coldest <= temperature <= span.warmest
}

pub fn Tried.add(edit self, samples: [Sample]) {
  // Nothing is made up, and nothing is forgotten.
  claim every nozzle: NozzleNumber, temperature: Celsius {
    if @ends_at(nozzle, temperature) {
      (old self).ends_at(nozzle, temperature) or any sample in samples {
        sample.nozzle == nozzle and sample.temperature == temperature
      }
    }
  }

  claim every nozzle: NozzleNumber, temperature: Celsius {
    if (old self).covers(nozzle, temperature) { @covers(nozzle, temperature) }
  }

  claim every sample in samples { @covers(sample.nozzle, sample.temperature) }

  for sample in samples {
    degrees = sample.temperature
    span = @spans[sample.nozzle - 1] else Span { coldest: degrees, warmest: degrees }
    @spans[sample.nozzle - 1] = Span {
      coldest: min(span.coldest, degrees),
      warmest: max(span.warmest, degrees),
    }
  }
}

// Whether the product has been tried enough to have its own temperature effect.
pub fn Tried.shows_effect(self) -> Bool {
  @spans.count(each => each is some(span) and span.warmest - span.coldest >= least_span)
    >= fewest_nozzles
}

pub fn Tried.nozzles_as_warm_as(self, temperature: Celsius) -> Size {
  @spans.count(each => each is some(span) and span.warmest >= temperature - reach)
}

pub fn Tried.nozzles_as_cold_as(self, temperature: Celsius) -> Size {
  @spans.count(each => each is some(span) and span.coldest <= temperature + reach)
}
