// Goes through the records in order of time, to find what's known now.
import ./knowledge { Knowledge, Nozzle }
import ./records { Records, Sample }
import ./units { Celsius, NozzleNumber, nozzle_count }

// Whether this note replaces its nozzle, which has been neither sampled nor serviced since.
spec fn is_fresh_replacement(at: Int, records: Records) -> Bool {
  notes = records.maintenance
  0 <= at < notes.size
    and notes[at].action == :replaced
    and (every later in at + 1..notes.size {
      notes[later].nozzle != notes[at].nozzle or notes[later].action != :serviced
    })
    and every sample in records.samples {
      sample.nozzle != notes[at].nozzle or sample.time.moment <= notes[at].time.moment
    }
}

// Whether this note services its nozzle, which hasn't been sampled since.
spec fn is_unweighed_service(at: Int, records: Records) -> Bool {
  notes = records.maintenance
  0 <= at < notes.size and notes[at].action == :serviced and every sample in records.samples {
    sample.nozzle != notes[at].nozzle or sample.time.moment <= notes[at].time.moment
  }
}

// Either of these puts a remark on the nozzle's start.
spec fn is_marked(nozzle: Nozzle) -> Bool {
  nozzle.is_serviced_since_weighed or not nozzle.is_learned
}

spec fn is_sampled_on(nozzle: Int, product_name: Text, records: Records) -> Bool {
  any sample in records.samples {
    sample.nozzle == nozzle and records.batches.get(sample.batch)?.product.name == product_name
  }
}

pub spec fn is_sampled_at(
  nozzle: Int,
  temperature: Celsius,
  product_name: Text,
  records: Records,
) -> Bool {
  any sample in records.samples {
    sample.nozzle == nozzle
      and sample.temperature == temperature
      and records.batches.get(sample.batch)?.product.name == product_name
  }
}

pub fn learn(records: Records) -> Knowledge {
  // **Nothing of an old nozzle is left on a new one,** whatever came before the replacement.
  claim every at, note in records.maintenance {
    if is_fresh_replacement(at, records) { identical(result.nozzles[note.nozzle - 1], Nozzle()) }
  }

  // **A nozzle that hasn't been weighed since a service is marked for a warning.**
  claim every at, note in records.maintenance {
    if is_unweighed_service(at, records) { is_marked(result.nozzles[note.nozzle - 1]) }
  }

  // A nozzle counts as having measured a product only if it was sampled on that product.
  claim every name, product in result.products {
    every number in product.measured_by { is_sampled_on(number, name, records) }
  }

  // Each end of what a nozzle has tried is the temperature of one of its samples of that product.
  claim every name: Text, number: NozzleNumber, degrees: Celsius {
    if result.tried_on(name).ends_at(number, degrees) {
      is_sampled_at(number, degrees, name, records)
    }
  }

  // A batch is given all of its own samples, and no others.
  claim before Knowledge.learn(_, batch, samples, _) {
    every sample in samples { records.batches.get(sample.batch) == batch }
      and every row in 0..records.samples.size {
        if samples.first()?.batch == records.samples[row].batch {
          samples.has(records.samples[row])
        }
      }
  }

  // Each nozzle's notes wait until it's next sampled. These say how far each has got in the list.
  var next_notes: [Size; nozzle_count] = [0; nozzle_count]
  var known = Knowledge()
  for rows in rows_by_batch(records.samples) {
    invariant every at, note in records.maintenance {
      if is_fresh_replacement(at, records) or is_unweighed_service(at, records) {
        next_notes[note.nozzle - 1] <= at
      }
    }

    run = rows.map(row => records.samples[row])
    for sample in run {
      edit next = next_notes[sample.nozzle - 1]
      while records.maintenance.get(next) is some(note) and note.time.moment < sample.time.moment {
        if note.nozzle == sample.nozzle { known.maintain(note) }
        next += 1
      }
    }

    known.learn(records.batches[run[0].batch], run, records.plant.scale_step)
  }

  for done, note in records.maintenance {
    // Once a replacement is applied, no later note undoes it.
    invariant every at in 0..done {
      if is_fresh_replacement(at, records) {
        identical(known.nozzles[records.maintenance[at].nozzle - 1], Nozzle())
      }
    }

    // The same goes for a service's mark.
    invariant every at in 0..done {
      if is_unweighed_service(at, records) {
        is_marked(known.nozzles[records.maintenance[at].nozzle - 1])
      }
    }

    if done >= next_notes[note.nozzle - 1] { known.maintain(note) }
  }

  known
}

// Returns the positions of each batch's samples. The batches are in the order of their middle
// samples, so that one stray row doesn't move a batch to another time.
fn rows_by_batch(samples: [Sample]) -> List<List<Size>> {
  // **A batch is learned from once,** whatever interrupts it, so it can't confirm itself.
  claim every rows in result {
    not rows.is_empty() and every row in rows { row < samples.size }
  }

  claim every at, rows in result {
    every other_at, other in result {
      (samples[rows[0]].batch == samples[other[0]].batch) == (at == other_at)
    }
  }

  // It's learned from its own samples, and no sample is left out.
  claim every rows in result {
    every row in rows { samples[row].batch == samples[rows[0]].batch }
  }

  claim every row in 0..samples.size {
    any rows in result { rows.has(row) }
  }

  positions: List<Size> = List.filled_by(samples.size, row => row)
  positions
    .group_by(row => samples[row].batch)
    .values()
    .sorted_by(rows => rows[(rows.size - 1) / 2])
}
