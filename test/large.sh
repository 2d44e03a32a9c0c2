#!/bin/sh
# Runs large scenarios through the built program, $PROGRAM. It runs in an empty folder.
set -eu

# Prints a scenario of 100,000 texts. Gateway g0 has the link l0 and so on, and the links and the
# phones are dealt out among the carriers.
#
# The first argument is awk statements that may set:
#   gateways, carriers, phones   how many there are, 1 by default
#   rate, burst                  those of every link
#   rates[g]                     another rate for one gateway's link, or 0 for no link
# The second is statements that may set, for text t:
#   gateway, phone, at           0 by default
#   parts                        1 by default
#   life                         how long it has. This makes it a code, and not a receipt
#   is_unserved                  whether it goes instead to a phone whose carrier has no link
# The third, if there is one, is the scenario's other fields.
scenario() {
  awk -v rest="${3:+$3, }" 'BEGIN {
    gateways = 1; carriers = 1; phones = 1; burst = 1; '"$1"'
    printf "{%s\"gateways\": [", rest
    for (g = 0; g < gateways; g++) {
      if (!(g in rates)) rates[g] = rate
      printf "%s{\"name\": \"g%d\", \"links\": [", g ? "," : "", g
      if (rates[g]) {
        printf "{\"name\": \"l%d\", \"carrier\": \"c%d\", ", g, g % carriers
        printf "\"parts_per_minute\": %d, \"burst\": %d}", rates[g], burst
      }
      printf "]}"
    }
    printf "], \"phones\": ["
    for (p = 0; p < phones; p++) {
      printf "{\"number\": \"07%d\", \"carrier\": \"c%d\"}, ", p, p % carriers
    }
    printf "{\"number\": \"08\", \"carrier\": \"unserved\"}], \"texts\": ["
    for (t = 0; t < 100000; t++) {
      gateway = 0; phone = 0; at = 0; parts = 1; life = 0; is_unserved = 0; '"$2"'
      to = is_unserved ? "08" : "07" phone
      printf "%s{\"name\": \"t%d\", \"to\": \"%s\", \"at\": %.1f, ", t ? "," : "", t, to, at
      if (life) printf "\"kind\": \"code\", \"expires\": %.1f, ", at + life
      else printf "\"kind\": \"receipt\", "
      printf "\"gateway\": \"g%d\", \"body\": \"%0" 153 * parts "d\"}\n", gateway, t
    }
    print "]}"
  }'
}

expect_summary() {
  tail -n 1 out | grep -qF -- "$1" || { echo "expected '$1', but got: $(tail -n 1 out)"; exit 1; }
}

# Prints how many times texts were handed from one gateway to another.
moves() {
  awk '/^Trades/ { on = 1 } on && $2 == "to" { gsub(",", "", $4); n += $4 } END { print n + 0 }' out
}

# In the first four, one of ten gateways is given two-part texts for a thousand phones.
country='gateways = 10; carriers = 3; phones = 1000'
to_all='phone = t % phones; parts = 2'

# Every receipt gets through a lossy network and a link that never comes back.
network='"network": {"loss": 0.02, "jitter": 0.2, "repeats": 0.02}'
outages='"outages": [{"kind": "acks_lost", "on": "l3", "from": 20}]'
scenario "$country; rate = 6000" "$to_all" "$network, $outages" > lossy.json
"$PROGRAM" lossy.json > out
expect_summary '100,000 texts: 100,000 confirmed, 0 expired, 0 stuck.'
shown=$(awk '$1 ~ /^[0-9.]+s$/ { print $2 }' out | sort -u | wc -l)
[ "$shown" -eq 100000 ] || { echo "the phones showed $shown different texts"; exit 1; }

# No link is fast enough to finish any of these codes.
scenario "$country; rate = 1" "$to_all; life = 30" > hopeless.json
"$PROGRAM" hopeless.json > out
expect_summary '100,000 texts: 0 confirmed, 100,000 expired, 0 stuck.'

# The links are full for six hours, and each second their gateways find no room for the other codes.
scenario "$country; rate = 6" "$to_all; life = 21605" > overloaded.json
timeout 60 "$PROGRAM" overloaded.json > out
expect_summary '100,000 texts: 10,800 confirmed, 89,200 expired, 0 stuck.'

# Each link may send a whole minute's parts at once, but never more in a minute.
scenario "$country; rate = 600; burst = 600" "$to_all" > bursts.json
timeout 60 "$PROGRAM" bursts.json --timeline > out
expect_summary '100,000 texts: 100,000 confirmed, 0 expired, 0 stuck.'
awk '$3 == "sends" {
  ms = $1; gsub(/[.s]/, "", ms); n = ++count[$7]; at[$7, n] = ms + 0; total++
  if (n > 600 && at[$7, n] - at[$7, n - 600] < 60000) { wrong = 1 }
} END { exit wrong || total != 200000 || at["l0,", 600] != 0 }' out \
  || { echo "the links didn't keep to their bursts and rates"; exit 1; }

# Thousands of codes are under way at once, and leave one turn over, which is too few for another.
scenario 'rate = 30001; burst = 30001' 'parts = 2; life = 60' \
  '"network": {"jitter": 0.2}' > crowd.json
timeout 20 "$PROGRAM" crowd.json --summary > out
expect_summary '100,000 texts: 15,000 confirmed, 85,000 expired, 0 stuck.'

# The same, with all sizes and expiry times mixed. None is left half-sent.
scenario 'rate = 30000; burst = 30000' 'parts = 1 + t % 3; life = 30 + t % 5 * 60' > mixed.json
timeout 20 "$PROGRAM" mixed.json --summary > out
expect_summary ' 0 stuck.'
grep -q ' 150,000 parts sent' out && ! grep -q 'partly sent' out || { tail out; exit 1; }

# On a payday, each lost part leaves a link silent for a moment. Every move takes memory.
scenario 'gateways = 3; rate = 30' 'gateway = t % 3' \
  '"network": {"loss": 0.02, "jitter": 0.2}' > payday.json
timeout 20 "$PROGRAM" payday.json --summary > out
expect_summary '100,000 texts: 100,000 confirmed, 0 expired, 0 stuck.'
[ "$(moves)" -lt 200000 ] || { echo "the payday made $(moves) moves"; exit 1; }

# Codes overload ten gateways for a day. They ask each other for help less often than every second,
# which mustn't cost many of the 56,883 codes that asking every second confirms.
scenario 'gateways = 10; rate = 6' \
  'gateway = t % 10; at = t * 0.8; parts = 1 + t % 3; life = 600' > day.json
timeout 60 "$PROGRAM" day.json --summary > out
confirmed=$(tail -n 1 out | tr -d , | cut -d ' ' -f 3)
[ "$confirmed" -ge 56600 ] || { echo "the day confirmed only $confirmed codes"; exit 1; }

# A receipt comes every five minutes for a year, and the first three can never be sent.
scenario 'gateways = 3; rate = 30' 'gateway = t % 3; at = t * 300; is_unserved = t < 3' > year.json
timeout 10 "$PROGRAM" year.json --summary > out
expect_summary '100,000 texts: 99,997 confirmed, 0 expired, 3 stuck.'

# All of these go out at once on a link that never acknowledges them. They're held there for a day,
# while another gateway takes a few at a time.
scenario 'gateways = 2; rates[0] = 100000000; rates[1] = 60' '' \
  '"outages": [{"kind": "acks_lost", "on": "l0", "from": 0}]' > held.json
timeout 60 "$PROGRAM" held.json > out
expect_summary '100,000 confirmed, 0 expired, 0 stuck. 100,000 may have arrived twice.'

# Prints 100,000 receipts to one shop's phone, handed in at three gateways in turn, one of which has
# no links. Its arguments are the patience for order, and the outages.
shop() {
  scenario 'gateways = 3; rate = 600; rates[2] = 0' 'gateway = t % 3' \
    "\"policy\": {\"order_patience\": $1}, \"outages\": [$2]"
}

# They all wait through a day in which no word gets out of one gateway, and then go one by one.
shop 1000000000 '{"kind": "gateway_cut_off", "on": "g1", "from": 0, "until": 86400}' > shop.json
timeout 60 "$PROGRAM" shop.json > out
expect_summary '100,000 confirmed, 0 expired, 0 stuck. 0 may have arrived twice. 0 out of order.'
awk '$1 ~ /^[0-9.]+s$/ && $2 != "t" n++ { wrong = 1 } END { exit wrong || n != 100000 }' out \
  || { echo "the shop's receipts weren't shown in order"; exit 1; }

# Nearly all run out of patience at the same moment.
shop 60 '' > impatient.json
timeout 60 "$PROGRAM" impatient.json --summary > out
expect_summary '100,000 confirmed, 0 expired, 0 stuck.'
grep -q '^  receipts  100,000 shown  median ' out || { head -n 3 out; exit 1; }
tail -n 1 out | grep -qE ' [0-9]+,[0-9]{3} out of order\.$' || { tail -n 1 out; exit 1; }
