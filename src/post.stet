// Gets word to other gateways, over a network that loses and repeats messages.
//
// Each peer has one letter on its way at a time, which is repeated until it's answered. Newer words
// wait for the next, so a long outage costs the same however many there are.
import ./protocol { GatewayId, Letter, Word }
import ./rounds { round_after }

type Outbox {
  queued: List<Word> = [],
  queued_at: Duration = 0s,  // When the latest word came.
  unanswered: Letter? = none,
  sent_at: Duration = 0s,
}

// Letters have rounds of their own, so that waiting for order doesn't shift those of other texts.
fn Outbox.next_repeat(self) -> Duration { round_after(@sent_at, @queued_at) }

pub type Post {
  next_serial: Int = 0,
  outboxes: Map<GatewayId, Outbox> = Map(),  // None of them is empty.
  last_received: Map<GatewayId, Int> = Map(),
}
  // It makes nothing up.
  claim every method except [tell] {
    every word: Word { old @carries(word) or not @carries(word) }
  }

pub spec fn Post.carries(self, word: Word) -> Bool {
  any _, outbox in @outboxes {
    outbox.queued.has(word) or (outbox.unanswered is some(letter) and letter.words.has(word))
  }
}

pub fn Post.new() -> Post {
  claim every word: Word { not result.carries(word) }

  Post {}
}

pub fn Post.tell(edit self, peer: GatewayId, word: Word, now: Duration) {
  claim every other: Word { other == word or old @carries(other) or not @carries(other) }

  edit outbox = @outboxes.get_or_insert(peer, Outbox {})
  outbox.queued.push(word)
  outbox.queued_at = now
}

// Returns the new letters, and those that are due to be repeated.
pub fn Post.send(edit self, now: Duration) -> List<(GatewayId, Letter)> {
  claim every each in result {
    every word in each.1.words { old @carries(word) }
  }

  var letters = List<(GatewayId, Letter)>()
  for peer, edit outbox in @outboxes {
    if outbox.unanswered is some(letter) {
      if now < outbox.next_repeat() { continue }
      letters.push((peer, letter))
    } else {
      letter = Letter { serial: @next_serial, words: Frozen.of(replace(edit outbox.queued, [])) }
      @next_serial += 1
      outbox.unanswered = letter
      letters.push((peer, letter))
    }

    outbox.sent_at = now
  }

  letters
}

// Ask after `send`.
pub fn Post.next_repeat(self) -> Duration? {
  @outboxes.map((_, outbox) => outbox.next_repeat()).min()
}

pub fn Post.hear_answer(edit self, peer: GatewayId, serial: Int) {
  edit outbox = @outboxes.get(peer) else return
  if outbox.unanswered?.serial != serial { return }
  outbox.unanswered = none
  if outbox.queued.is_empty() { _ = @outboxes.swap_remove(peer) }
}

// Returns whether this is the first time that the letter has arrived.
pub fn Post.accept(edit self, peer: GatewayId, serial: Int) -> Bool {
  if @last_received.get(peer) is some(last) and serial <= last { return false }
  @last_received[peer] = serial
  true
}
