import ./protocol { LinkId, PhoneId, TextId }

// Gives the phone one part of a three-part text, and returns what it shows.
fn Phone.hear(edit self, link: Int, serial: Int, index: Int) -> Text? {
  whole = try @receive(Part {
    attempt: AttemptId { link: LinkId(link), serial },
    text: TextId(0),
    phone: PhoneId(0),
    index,
    count: 3,
    content: "{link}{serial}{index} ",
  })

  whole.map(part => part.content).join("")
}

test "parts are put in order, and shown once" {
  var phone = Phone.new()
  expect phone.hear(0, 0, 2) is none and phone.hear(0, 0, 0) is none
  expect phone.hear(0, 0, 0) is none
  expect phone.hear(0, 0, 1) == "000 001 002 "
  for index in 0..3 { expect phone.hear(0, 0, index) is none }
}

test "parts of different attempts at one text don't combine" {
  var phone = Phone.new()
  expect phone.hear(0, 0, 0) is none and phone.hear(0, 1, 1) is none
  expect phone.hear(1, 0, 1) is none and phone.hear(1, 0, 2) is none
  expect phone.hear(1, 0, 0) == "100 101 102 "
}
