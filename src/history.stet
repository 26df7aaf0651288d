// Goes through the records in order of time, to find what's known now.
import ./knowledge { Knowledge }
import ./records { Maintenance, Records, Sample }
import ./units { nozzle_count }

pub fn learn(records: Records) -> Knowledge {
  // Each nozzle's notes wait here until it's next sampled.
  var waiting = List.filled(nozzle_count, Deque<Maintenance>())
  for note in records.maintenance { waiting[note.nozzle - 1].push_back(note) }

  var known = Knowledge()
  for rows in rows_by_batch(records.samples) {
    run = rows.map(row => records.samples[row])
    for sample in run {
      edit notes = waiting[sample.nozzle - 1]
      while notes.first() is some(note) and note.time.moment < sample.time.moment {
        known.maintain(note)
        _ = notes.pop_front()
      }
    }

    known.learn(records.batches[run[0].batch], run, records.plant.scale_step)
  }

  for notes in waiting {
    for note in notes { known.maintain(note) }
  }

  known
}

// Returns the positions of each batch's samples. The batches are in the order of their middle
// samples, so that one stray row doesn't move a batch to another time.
fn rows_by_batch(samples: [Sample]) -> List<List<Size>> {
  // **A batch is learned from once,** whatever interrupts it, so it can't confirm itself.
  claim every rows in result {
    not rows.is_empty() and every row in rows { row < samples.size }
  }

  claim every at, rows in result {
    every other_at, other in result {
      (samples[rows[0]].batch == samples[other[0]].batch) == (at == other_at)
    }
  }

  // It's learned from its own samples, and no sample is left out.
  claim every rows in result {
    every row in rows { samples[row].batch == samples[rows[0]].batch }
  }

  claim every row in 0..samples.size {
    any rows in result { rows.has(row) }
  }

  positions: List<Size> = List.filled_by(samples.size, row => row)
  positions
    .group_by(row => samples[row].batch)
    .values()
    .sorted_by(rows => rows[(rows.size - 1) / 2])
}
