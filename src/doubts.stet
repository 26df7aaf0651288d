// Finds what casts doubt on the advice for a batch, where the records can't settle the truth. Only
// the report reads these doubts, so they can't change an estimate or a setting.
import ./records { Batch, Records, conflicting_density }

pub data Doubts { density_conflict: Batch? }

// `at` is the batch's position in `records.batches`.
pub fn about(at: Size, records: Records) -> Doubts {
  require at < records.batches.size

  Doubts { density_conflict: conflicting_density(records.batches, at) }
}
