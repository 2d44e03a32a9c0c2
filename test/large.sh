#!/bin/sh
# Runs large scenarios through the built program, $PROGRAM. It runs in an empty folder.
set -eu

# Prints a scenario of 100,000 texts over ten gateways. Its arguments are each link's rate, the
# fields that say a text's kind, and the scenario's other fields.
scenario() {
  awk -v rate="$1" -v kind="$2" -v rest="$3" 'BEGIN {
    printf "{%s\"gateways\": [", rest
    for (g = 0; g < 10; g++) {
      printf "%s{\"name\": \"g%d\", \"links\": [{\"name\": \"l%d\", ", g ? "," : "", g, g
      printf "\"carrier\": \"c%d\", \"parts_per_minute\": %d}]}", g % 3, rate
    }
    printf "], \"phones\": ["
    for (p = 0; p < 1000; p++) {
      printf "%s{\"number\": \"07%d\", \"carrier\": \"c%d\"}", p ? "," : "", p, p % 3
    }
    printf "], \"texts\": ["
    for (t = 0; t < 100000; t++) {
      printf "%s{\"name\": \"t%d\", %s, \"to\": \"07%d\", ", t ? "," : "", t, kind, t % 1000
      printf "\"gateway\": \"g0\", \"body\": \"%0200d\"}\n", t
    }
    print "]}"
  }'
}

expect_summary() {
  tail -n 1 out | grep -qF -- "$1" || { echo "expected '$1', but got: $(tail -n 1 out)"; exit 1; }
}

# Every receipt gets through a lossy network and a link that never comes back.
network='"network": {"loss": 0.02, "jitter": 0.2, "repeats": 0.02}'
outages='"outages": [{"kind": "acks_lost", "on": "l3", "from": 20}]'
scenario 6000 '"kind": "receipt"' "$network, $outages," > lossy.json
"$PROGRAM" lossy.json > out
expect_summary '100,000 texts: 100,000 confirmed, 0 expired, 0 stuck.'
shown=$(awk '$1 ~ /^[0-9.]+s$/ { print $2 }' out | sort -u | wc -l)
[ "$shown" -eq 100000 ] || { echo "the phones showed $shown different texts"; exit 1; }

# No link is fast enough to finish any of these codes.
scenario 1 '"kind": "code", "expires": 30' '' > hopeless.json
"$PROGRAM" hopeless.json > out
expect_summary '100,000 texts: 0 confirmed, 100,000 expired, 0 stuck.'

# The links are full for six hours, and each second their gateways find no room for the other codes.
scenario 6 '"kind": "code", "expires": 21605' '' > overloaded.json
timeout 60 "$PROGRAM" overloaded.json > out
expect_summary '100,000 texts: 10,800 confirmed, 89,200 expired, 0 stuck.'

# Each link may send a whole minute's parts at once, but never more in a minute.
scenario 600 '"kind": "receipt"' '' | sed '1s/"parts_per_minute"/"burst": 600, &/g' > bursts.json
timeout 60 "$PROGRAM" bursts.json --timeline > out
expect_summary '100,000 texts: 100,000 confirmed, 0 expired, 0 stuck.'
awk '$3 == "sends" {
  ms = $1; gsub(/[.s]/, "", ms); n = ++count[$7]; at[$7, n] = ms + 0; total++
  if (n > 600 && at[$7, n] - at[$7, n - 600] < 60000) { wrong = 1 }
} END { exit wrong || total != 200000 || at["l0,", 600] != 0 }' out \
  || { echo "the links didn't keep to their bursts and rates"; exit 1; }

# Prints 100,000 texts for one phone, handed in at each gateway in turn. Its arguments are the
# number of gateways, the fields of each one's link, the scenario's other fields, and awk statements
# that may set text t's `at`, `parts`, `to` and `life`. One with a `life` is a code.
spread() {
  awk -v count="$1" -v link="$2" -v rest="$3" 'BEGIN {
    printf "{%s\"gateways\": [", rest
    for (g = 0; g < count; g++) {
      printf "%s{\"name\": \"g%d\", \"links\": [{\"name\": \"l%d\", ", g ? "," : "", g, g
      printf "\"carrier\": \"c\", %s}]}", link
    }
    printf "], \"phones\": [{\"number\": \"07\", \"carrier\": \"c\"}, "
    printf "{\"number\": \"08\", \"carrier\": \"unserved\"}], \"texts\": ["
    for (t = 0; t < 100000; t++) {
      at = 0; parts = 1; to = "07"; life = 0; '"$4"'
      printf "%s{\"name\": \"t%d\", \"to\": \"%s\", \"at\": %.1f, ", t ? "," : "", t, to, at
      if (life) printf "\"kind\": \"code\", \"expires\": %.1f, ", at + life
      else printf "\"kind\": \"receipt\", "
      printf "\"gateway\": \"g%d\", \"body\": \"%0" 153 * parts "d\"}\n", t % count, 0
    }
    print "]}"
  }'
}

# Thousands of codes are under way at once, and leave one turn over, which is too few for another.
spread 1 '"parts_per_minute": 30001, "burst": 30001' '"network": {"jitter": 0.2},' \
  'parts = 2; life = 60' > crowd.json
timeout 20 "$PROGRAM" crowd.json --summary > out
expect_summary '100,000 texts: 15,000 confirmed, 85,000 expired, 0 stuck.'

# The same, with all sizes and expiry times mixed. None is left half-sent.
spread 1 '"parts_per_minute": 30000, "burst": 30000' '' \
  'parts = 1 + t % 3; life = 30 + t % 5 * 60' > mixed.json
timeout 20 "$PROGRAM" mixed.json --summary > out
expect_summary ' 0 stuck.'
grep -q ' 150,000 parts sent' out && ! grep -q 'partly sent' out || { tail out; exit 1; }

# Prints how many times texts were handed from one gateway to another.
moves() {
  awk '/^Trades/ { on = 1 } on && $2 == "to" { gsub(",", "", $4); n += $4 } END { print n + 0 }' out
}

# On a payday, each lost part leaves a link silent for a moment. Every move takes memory.
spread 3 '"parts_per_minute": 30' '"network": {"loss": 0.02, "jitter": 0.2},' '' > payday.json
timeout 20 "$PROGRAM" payday.json --summary > out
expect_summary '100,000 texts: 100,000 confirmed, 0 expired, 0 stuck.'
[ "$(moves)" -lt 200000 ] || { echo "the payday made $(moves) moves"; exit 1; }

# Codes overload ten gateways for a day. Asking each other every second, they confirmed 56,883.
spread 10 '"parts_per_minute": 6' '' 'at = t * 0.8; parts = 1 + t % 3; life = 600' > day.json
timeout 60 "$PROGRAM" day.json --summary > out
confirmed=$(tail -n 1 out | tr -d , | cut -d ' ' -f 3)
[ "$confirmed" -ge 56600 ] || { echo "the day confirmed only $confirmed codes"; exit 1; }

# A receipt comes every five minutes for a year, and the first three can never be sent.
spread 3 '"parts_per_minute": 30' '' 'at = t * 300; if (t < 3) to = "08"' > year.json
timeout 10 "$PROGRAM" year.json --summary > out
expect_summary '100,000 texts: 99,997 confirmed, 0 expired, 3 stuck.'

# All of these go out at once on a link that never acknowledges them. They're held there for a day,
# while another gateway takes a few at a time.
awk 'BEGIN {
  link = "{\"name\": \"%s\", \"links\": [{\"name\": \"%s\", \"carrier\": \"c\", "
  link = link "\"parts_per_minute\": %d}]}"
  printf "{\"gateways\": [" link ", " link "], ", "g0", "l0", 100000000, "g1", "l1", 60
  printf "\"outages\": [{\"kind\": \"acks_lost\", \"on\": \"l0\", \"from\": 0}], "
  printf "\"phones\": [{\"number\": \"07\", \"carrier\": \"c\"}], \"texts\": ["
  for (t = 0; t < 100000; t++) {
    printf "%s{\"name\": \"t%d\", \"kind\": \"receipt\", \"to\": \"07\", ", t ? "," : "", t
    printf "\"gateway\": \"g0\", \"body\": \"Paid\"}\n"
  }
  print "]}"
}' > held.json
timeout 60 "$PROGRAM" held.json > out
expect_summary '100,000 confirmed, 0 expired, 0 stuck. 100,000 may have arrived twice.'

# Prints 100,000 receipts to one shop's phone, handed in at three gateways in turn, one of which has
# no links. Its arguments are the patience for order, and the outages.
shop() {
  awk -v patience="$1" -v outages="$2" 'BEGIN {
    link = "{\"name\": \"g%d\", \"links\": [{\"name\": \"l%d\", \"carrier\": \"c\", "
    link = link "\"parts_per_minute\": 600}]}"
    printf "{\"gateways\": [" link ", " link ", {\"name\": \"g2\"}], ", 0, 0, 1, 1
    printf "\"policy\": {\"order_patience\": %s}, \"outages\": [%s], ", patience, outages
    printf "\"phones\": [{\"number\": \"07\", \"carrier\": \"c\"}], \"texts\": ["
    for (t = 0; t < 100000; t++) {
      printf "%s{\"name\": \"t%d\", \"kind\": \"receipt\", \"to\": \"07\", ", t ? "," : "", t
      printf "\"gateway\": \"g%d\", \"body\": \"Paid\"}\n", t % 3
    }
    print "]}"
  }'
}

# They all wait through a day in which no word gets out of one gateway, and then go one by one.
shop 1000000000 '{"kind": "gateway_cut_off", "on": "g1", "from": 0, "until": 86400}' > shop.json
timeout 60 "$PROGRAM" shop.json > out
expect_summary '100,000 confirmed, 0 expired, 0 stuck. 0 may have arrived twice. 0 out of order.'
awk '$1 ~ /^[0-9.]+s$/ && $2 != "t" n++ { wrong = 1 } END { exit wrong || n != 100000 }' out \
  || { echo "the shop's receipts weren't shown in order"; exit 1; }

# Nearly all run out of patience at the same moment.
shop 60 '' > impatient.json
timeout 60 "$PROGRAM" impatient.json --summary > out
expect_summary '100,000 confirmed, 0 expired, 0 stuck.'
grep -q '^  receipts  100,000 shown  median ' out || { head -n 3 out; exit 1; }
tail -n 1 out | grep -qE ' [0-9]+,[0-9]{3} out of order\.$' || { tail -n 1 out; exit 1; }
