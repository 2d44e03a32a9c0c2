// Jobs for the tests of single nodes.
import ./protocol { Job, PhoneId, TextId }

pub fn receipt(id: Int, part_count: Int = 1, carrier: Str = "Safaricom") -> Job {
  Job {
    text: TextId(id),
    kind: :receipt,
    phone: PhoneId(0),
    carrier,
    parts: List.filled_by(part_count, index => "{id}.{index} "),
    handed_in: 0s,
    expires: none,
  }
}

pub fn code(id: Int, expires: Duration, part_count: Int = 1) -> Job {
  Job { ..receipt(id, part_count), kind: :code, expires }
}
