import ./protocol { TextId }

const peer = GatewayId(1)

fn Post.sends(edit self, now: Duration) -> List<(Int, List<Word>)> {
  @send(now).map(((_, letter)) => (letter.serial, copy letter.words[..]))
}

fn word(id: Int) -> Word { :confirmed(TextId(id)) }

test "a letter is repeated until its own answer comes, and newer words wait for the next" {
  var post = Post.new()
  post.tell(peer, word(1), 0s)
  expect post.sends(0s) == [(0, [word(1)])]
  post.tell(peer, word(2), 100ms)
  post.tell(peer, word(3), 200ms)
  expect post.sends(200ms).is_empty() and post.next_repeat() == 1s
  expect post.sends(1s) == [(0, [word(1)])]
  post.hear_answer(peer, 0)
  expect post.sends(1200ms) == [(1, [word(2), word(3)])]
  post.hear_answer(peer, 0)
  expect post.next_repeat() == 2200ms
  post.hear_answer(peer, 1)
  expect post.next_repeat() is none and post.sends(3s).is_empty()
}

test "repeats slow down, until there's a new word" {
  var post = Post.new()
  post.tell(peer, word(1), 0s)
  _ = post.send(0s)
  _ = post.send(1h)
  expect post.next_repeat() == 1h + 36s
  post.tell(peer, word(2), 1h + 10s)
  expect post.sends(1h + 10s) == [(0, [word(1)])]
  expect post.next_repeat() == 1h + 11s
}

test "a letter is read once, even if a copy comes after the next" {
  var post = Post.new()
  expect [0, 0, 2, 0, 2].map(serial => post.accept(peer, serial))
    == [true, false, true, false, false]
  expect post.accept(GatewayId(2), 0)
}
