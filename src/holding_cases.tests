// The owner's worked examples of holding back a receipt that may have arrived, each with all that
// the command prints.
import server/scenarios
import ./scenario_files {
  Case, GatewayJson, link, nairobi_alone, nairobi_and_mombasa, outage, phones, receipt,
}

const rent_body = "QK72 Confirmed. Ksh6,000.00 sent to Otieno."

// It has three parts, so it takes a link of one part a minute until 180 seconds.
const school_body = "QK75 Confirmed. Ksh3,200.00 paid for Wanjirũ's fees at Thika Road Primary "
  + "School on 7/1/27 at 9:00 AM. Your new balance is Ksh15,920.00."

// The rent goes on nbo, whose acknowledgments are lost. The school fees keep the other link busy.
fn rent_in_doubt(gateways: [GatewayJson], until: Duration?) -> Case {
  school = receipt("school", school_body, to: "0702", via: gateways[gateways.size - 1].name)
  Case {
    gateways,
    phones: phones(2),
    texts: [receipt("rent", rent_body), school],
    outages: [outage("acks_lost", "nbo", until: until)],
  }
}

fn with_spare() -> List<GatewayJson> { nairobi_alone([link("nbo", 60), link("spare", 1)]) }

test "a receipt shows once if its link answers while the spare is busy" with scenarios {
  rent_in_doubt(with_spare(), until: 70s).expect_output("""
    Phone 0701 (Safaricom)
      0.100s  rent  nbo  "{rent_body}"

    Phone 0702 (Safaricom)
      120.100s  school  spare  "{school_body}"

    Expired
      none

    May have arrived twice
      none

    Stuck
      none

    Links
      nbo    Nairobi to Safaricom  2 parts sent
      spare  Nairobi to Safaricom  3 parts sent

    Trades
      none

    2 texts: 2 confirmed, 0 expired, 0 stuck. 0 may have arrived twice.
    """)
}

test "a receipt shows once if its link answers while the other gateway is busy" with scenarios {
  rent_in_doubt(nairobi_and_mombasa(60, 1), until: 70s).expect_output("""
    Phone 0701 (Safaricom)
      0.100s  rent  nbo  "{rent_body}"

    Phone 0702 (Safaricom)
      120.100s  school  mba  "{school_body}"

    Expired
      none

    May have arrived twice
      none

    Stuck
      none

    Links
      nbo  Nairobi to Safaricom  2 parts sent
      mba  Mombasa to Safaricom  3 parts sent

    Trades
      none

    2 texts: 2 confirmed, 0 expired, 0 stuck. 0 may have arrived twice.
    """)
}

test "a receipt that was held back starts afresh when the spare comes free" with scenarios {
  rent_in_doubt(with_spare(), until: none).expect_output("""
    Phone 0701 (Safaricom)
      0.100s    rent  nbo    "{rent_body}"
      180.100s  rent  spare  "{rent_body}"

    Phone 0702 (Safaricom)
      120.100s  school  spare  "{school_body}"

    Expired
      none

    May have arrived twice
      rent  sent in full on nbo, then spare; the phone showed it twice

    Stuck
      none

    Links
      nbo    Nairobi to Safaricom  1 part sent
      spare  Nairobi to Safaricom  4 parts sent

    Trades
      none

    2 texts: 2 confirmed, 0 expired, 0 stuck. 1 may have arrived twice.
    """)
}

test "a receipt that was held back starts afresh when the other gateway comes free" with scenarios {
  rent_in_doubt(nairobi_and_mombasa(60, 1), until: none).expect_output("""
    Phone 0701 (Safaricom)
      0.100s    rent  nbo  "{rent_body}"
      180.100s  rent  mba  "{rent_body}"

    Phone 0702 (Safaricom)
      120.100s  school  mba  "{school_body}"

    Expired
      none

    May have arrived twice
      rent  sent in full on nbo, then mba; the phone showed it twice

    Stuck
      none

    Links
      nbo  Nairobi to Safaricom  1 part sent
      mba  Mombasa to Safaricom  4 parts sent

    Trades
      Nairobi to Mombasa  1 text

    2 texts: 2 confirmed, 0 expired, 0 stuck. 1 may have arrived twice.
    """)
}

test "a receipt goes to an idle gateway as soon as its patience has run out" with scenarios {
  case = Case {
    gateways: nairobi_and_mombasa(60, 1),
    texts: [receipt("rent", rent_body)],
    outages: [outage("acks_lost", "nbo", until: 70s)],
  }

  case.expect_output("""
    Phone 0701 (Safaricom)
      0.100s   rent  nbo  "{rent_body}"
      62.400s  rent  mba  "{rent_body}"

    Expired
      none

    May have arrived twice
      rent  sent in full on nbo, then mba; the phone showed it twice

    Stuck
      none

    Links
      nbo  Nairobi to Safaricom  1 part sent
      mba  Mombasa to Safaricom  1 part sent

    Trades
      Nairobi to Mombasa  1 text

    1 text: 1 confirmed, 0 expired, 0 stuck. 1 may have arrived twice.
    """)
}
