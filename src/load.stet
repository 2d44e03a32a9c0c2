// How busy a gateway's links to one carrier are, and when that makes a text worth moving.
import ./protocol { Job, Kind }

// A move takes time, and loads are always a little out of date. So a text has to gain this much.
const seconds_to_gain = 1.0

// Only links that are answering count.
pub data Load {
  parts_per_second: F64,
  urgent_parts: Int,  // The parts of codes, and of texts that are under way.
  receipt_parts: Int,
}

pub fn Load.add(edit self, job: Job, copies: Int) { @adjust(job.kind, job.parts.size * copies) }
pub fn Load.remove(edit self, job: Job) { @adjust(job.kind, -job.parts.size) }

fn Load.adjust(edit self, kind: Kind, parts: Int) {
  match kind {
    :code => @urgent_parts += parts
    :receipt => @receipt_parts += parts
  }
}

fn Load.parts_to_clear(self, kind: Kind) -> Int {
  match kind {
    :code => @urgent_parts
    :receipt => @urgent_parts + @receipt_parts
  }
}

// The job is the last of its kind in line here, and would be the last there.
pub fn is_worth_moving(job: Job, here: Load, there: Load) -> Bool {
  if here.parts_per_second == 0.0 { return true }
  seconds_here = F64(here.parts_to_clear(job.kind)) / here.parts_per_second
  seconds_there = F64(there.parts_to_clear(job.kind) + job.parts.size) / there.parts_per_second
  seconds_there + seconds_to_gain < seconds_here
}
