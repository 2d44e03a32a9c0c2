import ./protocol { AttemptId, GatewayId, Part, PhoneId }
import ./scenario { LinkPlan }
import ./simulation { Assembled, Event }
import ./worlds { calm_scenario }

test "each kind of event has a line that names who did what" {
  links = List.filled_by(2, id => {
    LinkPlan { name: "link{id}", gateway: GatewayId(1 - id), carrier: "Safaricom", rate: 60 }
  })

  plan = Scenario { ..calm_scenario(1), gateways: ["Nairobi", "Mombasa"], links }
  (nairobi, mombasa, link, text, phone) =
    (GatewayId(0), GatewayId(1), LinkId(1), TextId(3), PhoneId(2))
  attempt = AttemptId { link, serial: 7 }
  happenings: List<Happening> = [
    :sent(link, Part { attempt, text, phone, index: 1, count: 4, content: "" }),
    :shown(Assembled { phone, text, attempt, body: "" }),
    :noted(nairobi, :silent(link)),
    :noted(nairobi, :restarted(text, link)),
    :noted(nairobi, :handed_over(text, mombasa)),
    :noted(mombasa, :took_over(text)),
    :noted(nairobi, :answering(link)),
    :noted(mombasa, :confirmed(text)),
    :noted(mombasa, :expired(text)),
  ]

  events = List.filled_by(happenings.size, at => Event { at: at * 1005ms, what: happenings[at] })
  expect timeline(plan, Run { events, leftovers: [] })
    == `
      Timeline
          0.000s  Nairobi sends text3 2/4 on link1, attempt #7
          1.005s  072 shows text3
          2.010s  Nairobi hears nothing from link1
          3.015s  Nairobi takes text3 off link1 to start afresh
          4.020s  Nairobi hands text3 to Mombasa
          5.025s  Mombasa takes over text3
          6.030s  Nairobi hears from link1 again
          7.035s  Mombasa confirms text3
          8.040s  Mombasa drops text3, which has expired
      `
      + "\n"
}
