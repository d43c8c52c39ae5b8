#!/bin/sh
# Replays a minute of a busy line: 128 valves, 3 m/s, a tick every 100 us and 300,000 items.
set -e

cat > line.json <<'JSON'
{
  "valves": 128, "valve_pitch": 12500, "camera_to_jets": 400000, "detection_lag": 100000,
  "clearance": 1000, "nanometers_per_count": 50000, "max_speed": 3300, "valve_delay": 1000,
  "min_pulse": 1000, "max_pulse": 20000, "recovery": 3000, "lookahead": 200
}
JSON

awk 'BEGIN {
  srand(1)
  for (tick = 0; tick < 602000; tick++) {
    printf "tick %d %d\n", tick * 100, tick * 6
    if (tick < 600000 && tick % 2 == 0) {
      printf "%s %d %d %d %d %d\n", tick % 8 == 0 ? "eject" : "protect", tick, tick * 300,
        rand() * 1570000, 5000 + rand() * 25000, 5000 + rand() * 25000
    }
  }
}' > events.txt

# Every unwanted item is reported once, a miss has one of these reasons, and no valve is overworked.
check() {
  test "$(grep -E '^(fired|missed) ' out | cut -d ' ' -f 2 | sort -u | wc -l)" -eq 75000
  test "$(grep -cE '^(fired|missed) ' out)" -eq 75000
  test "$(grep '^missed ' out | grep -cvE "reason=($1)")" -eq 0
  tail -n 1 out | grep -q 'exposed=0$'
  awk -F '[ =]' '$1 == "pulse" {
    if ($7 - $5 > 20000 || $5 < ready[$3]) { print "bad pulse: " $0; exit 1 }
    ready[$3] = $7 + 3000
  }' out
}

"$PROGRAM" line.json events.txt > out
check 'protected|recovering'
cp out unlimited

# The totals are the same if every detection comes first, in reverse.
{ grep -v '^tick' events.txt | sort -k 2,2nr; grep '^tick' events.txt; } > early.txt
tail -n 1 out > totals
"$PROGRAM" line.json early.txt > out
check 'protected|recovering'
tail -n 1 out | diff - totals

# The air line is right, going by the pulses alone. Closings sort before openings at one moment.
check_air() {
  awk -F '[ =]' '$1 == "pulse" { print $5, 1; print $7, -1 }' out | sort -k 1,1n -k 2,2n | awk '
    { time += open * ($1 - last); last = $1; open += $2; if (open > peak) peak = open }
    END { printf "air peak=%d open_time=%.0f\n", peak, time }' > air
  tail -n 2 out | head -n 1 | diff - air
}

# A limit that's never in the way only adds the air line.
sed 's/"valves"/"max_open": 128, &/' line.json > ample.json
"$PROGRAM" ample.json events.txt > out
check_air
grep -v '^air ' out | cmp - unlimited

# One that's in the way all the time is kept.
sed 's/"valves"/"max_open": 8, "reserve": 2, &/' line.json > scarce.json
"$PROGRAM" scarce.json events.txt > out
check 'protected|recovering|no_air'
check_air
grep -q '^air peak=8 ' air

# Purges keep all of that. Each valve is asked for once a second, which is time enough to get it.
awk '{ print } $1 == "tick" && $2 % 1000000 == 0 { for (v = 0; v < 128; v++) print "purge", v }' \
  events.txt > purges.txt
"$PROGRAM" ample.json purges.txt > out
check 'protected|recovering'
check_air
test "$(grep -c 'items=$' out)" -eq $((61 * 128))

# The longest row is purged from its far end, as fast as the air allows, until the events end.
sed 's/"valves": 128/"max_open": 1001, "reserve": 1, "valves": 100000/' line.json > long.json
{ seq 99999 -1 0 | sed 's/^/purge /'; seq 0 1000 98000 | sed 's/.*/tick & 0/'; } > long.txt
"$PROGRAM" long.json long.txt > out
awk 'BEGIN {
  for (v = 0; v < 99000; v++) {
    printf "pulse valve=%d open=%d close=%d items=\n", v, v - v % 1000, v - v % 1000 + 1000
  }
  for (; v < 100000; v++) printf "unpurged valve=%d\n", v
  print "air peak=1000 open_time=99000000"
  print "total pulses=99000 fired=0 missed=0 exposed=0"
}' | cmp - out

# A valve is given 1,000 pulses at one tick, and at the next gets another ahead of each.
sed 's/: 400000/: 90000000/; s/"lookahead": 200/"lookahead": 20000000/' line.json > far.json
awk 'BEGIN {
  print "tick 0 1780000"
  for (id = 0; id < 2000; id++) {
    printf "eject %d %d 2000 6000 6000\n", id, id % 1000 * 36000 - int(id / 1000) * 18000
    if (id % 1000 == 999) printf "tick %d %d\n", (id + 1) * 10, 1780000 + (id + 1) * 3 / 5
  }
}' | "$PROGRAM" far.json > out
tail -n 1 out | grep -qx 'total pulses=2000 fired=2000 missed=0 exposed=0'
