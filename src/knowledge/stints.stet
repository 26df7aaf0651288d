// What maintenance does to a nozzle's estimates, and which nozzle a sample came from.
part of knowledge

// A stint is a nozzle's time between two replacements or services. One that has ended is kept,
// since its samples still say something about the product, the temperature and the other nozzles.
data EndedStint { until: Moment, nozzle: Nozzle }

// Takes account of work that was done on one nozzle. A nozzle's notes come in order of time.
pub fn Knowledge.maintain(edit self, note: Maintenance) {
  // **A replacement resets that nozzle** to just what it was before anything was learned.
  claim if note.action == :replaced {
    identical(@nozzle(note.nozzle), Knowledge().nozzle(note.nozzle))
  }

  // A service keeps the bias, and any warning about it.
  claim if note.action == :serviced {
    (before, after) = ((old @nozzles)[note.nozzle - 1], @nozzles[note.nozzle - 1])
    identical(after.bias.value, before.bias.value)
      and after.is_learned == before.is_learned
      and identical(after.dispute, before.dispute)
  }

  claim if note.action == :serviced { @nozzles[note.nozzle - 1].is_serviced_since_weighed }
  claim if note.action == :inspected { identical(@nozzles, old @nozzles) }

  // **And nothing else.**
  claim every other: NozzleNumber {
    other == note.nozzle
      or (identical(@nozzles[other - 1], (old @nozzles)[other - 1])
        and identical(@ended_stints[other - 1], (old @ended_stints)[other - 1]))
  }

  claim identical(self, Knowledge { ..old self, nozzles: @nozzles, ended_stints: @ended_stints })

  edit nozzle = @nozzles[note.nozzle - 1]
  if note.action.changes_nozzle {
    @ended_stints[note.nozzle - 1].push(EndedStint { until: note.time.moment, nozzle })
  }

  match note.action {
    :replaced => nozzle = Nozzle()
    :serviced => {
      nozzle.scatter = NozzleScatter()
      nozzle.bias = nozzle.bias.widened(serviced_bias_doubt)
      nozzle.is_serviced_since_weighed = true
    }
    :inspected => {}
  }
}

// Returns how many of its nozzle's stints had ended when the sample was taken.
fn Knowledge.stint_of(self, sample: Sample) -> Size {
  ended = @ended_stints[sample.nozzle - 1]
  1 + (ended.find_last_where(stint => stint.until < sample.time.moment) else -1)
}

// Returns the nozzle that a reading came from, which may not be the one that's there now.
fn Knowledge.source_of(self, own: Reading) -> edit Nozzle {
  if own.stint < @ended_stints[own.nozzle - 1].size {
    @ended_stints[own.nozzle - 1][own.stint].nozzle
  } else {
    @nozzles[own.nozzle - 1]
  }
}

// Returns the stint that each nozzle was in when it was first sampled.
fn Knowledge.first_stints(self, samples: [Sample]) -> [Size; nozzle_count] {
  var stints: [Size; nozzle_count] = [0; nozzle_count]
  for sample in reverse samples { stints[sample.nozzle - 1] = @stint_of(sample) }
  stints
}
