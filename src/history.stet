// Goes through the records in order of time, to find what's known now.
import ./knowledge { Knowledge }
import ./records { Maintenance, Records }
import ./units { nozzle_count }

pub fn learn(records: Records) -> Knowledge {
  // Each nozzle's notes wait here until it's next sampled.
  var waiting = List.filled(nozzle_count, Deque<Maintenance>())
  for note in records.maintenance { waiting[note.nozzle - 1].push_back(note) }

  var known = Knowledge()
  for run in records.samples.chunks_by(sample => sample.batch) {
    for sample in run {
      edit notes = waiting[sample.nozzle - 1]
      while notes.first() is some(note) and note.time.moment < sample.time.moment {
        known.maintain(note)
        _ = notes.pop_front()
      }
    }

    known.learn(records.batches[run[0].batch], run, records.plant.scale_step)
  }

  for notes in waiting {
    for note in notes { known.maintain(note) }
  }

  known
}
