// Why a confirmed text has been shown. A gateway confirms it once every part of one attempt has
// been acknowledged, and only a part that a phone has is acknowledged. None of this runs.
part of simulation

spec fn was_received(phones: [Phone], link: LinkId, ack: Ack) -> Bool {
  any phone in phones {
    phone.parts.has((AttemptId { link, serial: ack.serial }, ack.index))
  }
}

spec fn count_only_received(gateways: [Gateway], phones: [Phone]) -> Bool {
  every gateway in gateways {
    every id: LinkId {
      every ack: Ack {
        if is_counted(gateway.link(id), ack) { was_received(phones, id, ack) }
      }
    }
  }
}

// A phone has only its own parts, and has shown each attempt that it has all of.
spec fn phones_show_what_they_have(phones: [Phone], events: [Event]) -> Bool {
  every position, phone in phones {
    every _, part in phone.parts {
      Int(part.phone) == position and (was_shown(events, part.text) or not has_whole(phones, part))
    }
  }
}

spec fn World.confirms_truly(self, pending: [Output]) -> Bool {
  count_only_received(@gateways, @phones)
    and phones_show_what_they_have(@phones, @events)
    and confirmed_texts_were_shown(@events)
    and every text: TextId { was_shown(@events, text) or not confirms(pending, text) }
}

// The phones have only true parts of the attempts that links have started.
spec fn have_genuine_parts(scenario: Scenario, gateways: [Gateway], phones: [Phone]) -> Bool {
  every phone in phones {
    every _, part in phone.parts { is_genuine(scenario, gateways, part) }
  }
}

proof fn finished_text_was_shown(
  scenario: Scenario,
  gateways: [Gateway],
  phones: [Phone],
  events: [Event],
  gateway: GatewayId,
  id: LinkId,
  ack: Ack,
  text: TextId,
) {
  require is_wired(scenario, gateways), have_genuine_parts(scenario, gateways, phones)
  require count_only_received(gateways, phones), phones_show_what_they_have(phones, events)
  require was_received(phones, id, ack), 0 <= Int(gateway) < gateways.size
  require gateways[Int(gateway)].link(id) is some(link) and link.is_finished_by(ack, text)
  claim was_shown(events, text)

  attempt = AttemptId { link: id, serial: ack.serial }
  if job_of(scenario, gateways, attempt) is some(job) {
    prove job.text == text and ack.index == job.parts.size - 1
    prove every index in 0..job.parts.size {
      was_received(phones, id, Ack { serial: ack.serial, index })
    } by {
      prove index == ack.index
        or is_counted(gateways[Int(gateway)].link(id), Ack { serial: ack.serial, index })
    }

    prove every index in 0..job.parts.size {
      phones.get(Int(job.phone)) is some(phone) and phone.parts.has((attempt, index))
    } by {
      prove was_received(phones, id, Ack { serial: ack.serial, index })
    }

    if phones.get(Int(job.phone)) is some(phone)
        and phone.parts.get((attempt, ack.index)) is some(last) {
      prove last.is_from(job) and has_whole(phones, last)
    }
  }
}

// A phone has been given this part, and if that completed its attempt, has shown the text.
proof fn receiving_shows_whole_texts(
  scenario: Scenario,
  gateways: [Gateway],
  before: [Phone],
  after: [Phone],
  was_events: [Event],
  events: [Event],
  part: Part,
) {
  require have_genuine_parts(scenario, gateways, before), is_genuine(scenario, gateways, part)
  require phones_show_what_they_have(before, was_events)
  require every text: TextId { was_shown(events, text) or not was_shown(was_events, text) }
  require after.size == before.size, 0 <= Int(part.phone) < before.size
  require every position, phone in after {
    every key, kept in phone.parts {
      before[position].parts.get(key) == kept or (position == Int(part.phone) and kept == part)
    }
  }

  require before[Int(part.phone)].parts.has((part.attempt, part.index))
    or was_shown(events, part.text)
    or not has_whole(after, part)
  claim phones_show_what_they_have(after, events)
}
