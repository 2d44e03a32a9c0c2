// A phone puts parts back together. It knows attempts but not texts, so it shows a text again if a
// second attempt at it is completed.
import ./protocol { AttemptId, Part }

// Parts are kept after their text is shown, so that a repeated one is still recognized.
pub type Phone { pub readonly parts: Map<(AttemptId, Int), Part> = Map() }
  claim every key, part in @parts { key == (part.attempt, part.index) }

pub fn Phone.new() -> Phone { Phone {} }

// Returns the parts of the text to show, if this one completes it.
pub fn Phone.receive(edit self, part: Part) -> List<Part>? {
  // What's shown is all of one attempt, in order, and nothing else.
  claim if result is some(whole) {
    whole.size == part.count
      and every index, each in whole { each.attempt == part.attempt and each.index == index }
  }

  // It's shown when the last missing part arrives, and a repeated part never shows it again.
  claim (result is not none)
    == (not (old @parts).has((part.attempt, part.index))
      and every index in 0..part.count { @parts.has((part.attempt, index)) })

  claim @parts.has((part.attempt, part.index))
  claim every key, earlier in old @parts { @parts.get(key) == earlier }

  // It makes nothing up.
  claim every key, kept in @parts { kept == part or (old @parts).get(key) == kept }
  claim if result is some(whole) {
    every index, each in whole { @parts.get((part.attempt, index)) == each }
  }

  if @parts.has((part.attempt, part.index)) { return none }
  @parts[(part.attempt, part.index)] = part

  // The last part is the likeliest to be missing, so looking from the end is quick.
  for index in reverse 0..part.count {
    if not @parts.has((part.attempt, index)) { return none }
  }

  List.filled_by(part.count, index => @parts[(part.attempt, index)])
}
