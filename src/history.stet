// Goes through the records in order of time, to find what's known now.
import ./knowledge { Knowledge }
import ./records { Maintenance, Records }
import ./units { nozzle_count }

pub fn learn(records: Records) -> Knowledge {
  // Each nozzle's notes wait here until it's next sampled.
  var waiting = List.filled(nozzle_count, Deque<Maintenance>())
  for note in records.maintenance { waiting[note.nozzle - 1].push_back(note) }

  var known = Knowledge()
  for run in records.samples.chunks_by(sample => sample.batch) {
    // If a nozzle is worked on during a batch, the batch teaches only about the nozzle that it
    // became.
    var last_change: [Maintenance?; nozzle_count] = [none; nozzle_count]
    for sample in run {
      edit notes = waiting[sample.nozzle - 1]
      while notes.first() is some(note) and note.time.moment < sample.time.moment {
        known.maintain(note.nozzle, note.action)
        if note.action.changes_nozzle { last_change[note.nozzle - 1] = note }
        _ = notes.pop_front()
      }
    }

    current =
      run.filter(sample => not (last_change[sample.nozzle - 1]?.outdates(sample) else false))
    known.learn(records.batches[run[0].batch], current, records.plant.scale_step)
  }

  for notes in waiting {
    for note in notes { known.maintain(note.nozzle, note.action) }
  }

  known
}
