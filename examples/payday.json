{
  "gateways": [
    {"name": "Nairobi", "links": [
      {"name": "nbo-saf", "carrier": "Safaricom", "parts_per_minute": 30},
      {"name": "nbo-air", "carrier": "Airtel", "parts_per_minute": 60}
    ]},
    {"name": "Mombasa", "links": [
      {"name": "mba-saf", "carrier": "Safaricom", "parts_per_minute": 60}
    ]},
    {"name": "Kisumu", "links": [
      {"name": "ksm-tel", "carrier": "Telkom", "parts_per_minute": 20}
    ]}
  ],
  "phones": [
    {"number": "0722 000 001", "carrier": "Safaricom"},
    {"number": "0733 000 002", "carrier": "Airtel"},
    {"number": "0770 000 003", "carrier": "Telkom"}
  ],
  "texts": [
    {"name": "wages", "kind": "receipt", "to": "0722 000 001", "gateway": "Nairobi",
      "body": "QK71 Confirmed. You have received Ksh18,500.00 from Kericho Tea Growers on 7/1/27 at 9:00 AM. Your new balance is Ksh19,120.00. Never share your PIN with anyone, even our staff."},
    {"name": "rent", "kind": "receipt", "to": "0722 000 001", "gateway": "Nairobi",
      "body": "QK72 Confirmed. Ksh6,000.00 sent to Otieno."},
    {"name": "tokens", "kind": "receipt", "to": "0722 000 001", "gateway": "Nairobi",
      "body": "QK73 Confirmed. Ksh500.00 paid for electricity."},
    {"name": "fare", "kind": "receipt", "to": "0733 000 002", "gateway": "Kisumu",
      "body": "QK74 Imethibitishwa. Umepokea Ksh200.00."},
    {"name": "code-1", "kind": "code", "to": "0722 000 001", "gateway": "Nairobi",
      "at": 10, "expires": 70, "body": "Your sign-in code is 482913."},
    {"name": "code-2", "kind": "code", "to": "0770 000 003", "gateway": "Nairobi",
      "at": 12, "expires": 42, "body": "Your sign-in code is 105577."},
    {"name": "school", "kind": "receipt", "to": "0770 000 003", "gateway": "Kisumu", "at": 5,
      "body": "QK75 Confirmed. Ksh3,200.00 paid for Wanjirũ's fees at Thika Road Primary School."}
  ],
  "outages": [
    {"kind": "acks_lost", "on": "nbo-saf", "from": 9, "until": 120},
    {"kind": "link_down", "on": "ksm-tel", "from": 6, "until": 60}
  ]
}
