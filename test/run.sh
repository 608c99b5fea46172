#!/bin/sh
# Runs the built program, $PROGRAM, on real files. It starts in an empty folder.
set -eu

# expect_exit CODE ARGS... runs the program, and fails unless it exits with CODE.
expect_exit() {
  wanted=$1
  shift
  code=0
  "$PROGRAM" "$@" || code=$?
  test "$code" = "$wanted"
}

# README.md's example, through a link, on a file that isn't for everyone to read.
cat > egll.taf <<'END'
# Night shift: the front is slower than the models have it.
TAF EGLL 301700Z 3018/0124 24010KT 9999 SCT030
  BECMG 3019/3021 20015G25KT  RMK ahead of the front
  TEMPO 3020/3023 6000 -RA
  TEMPO 3022/0104 3000 RA BKN008
  BECMG 3023/0102 7000
  FM010630 30012KT CAVOK=
END
cat > expected <<'END'
# Night shift: the front is slower than the models have it.
TAF EGLL 301700Z 0100/0124 20015G25KT 9999 SCT030
  RMK ahead of the front
  TEMPO 0100/0104 3000 RA BKN008
  BECMG 0100/0102 7000
  FM010630 30012KT CAVOK=
END
chmod 640 egll.taf
ln -s egll.taf link
summary=$("$PROGRAM" link 0100 2> error)
advice="check this remark, since what it followed has changed or gone"
test "$(cat error)" = "rollforward: link:3: $advice"
test "$summary" = "EGLL 0100/0124: 1 change folded in, 1 spell dropped, 2 periods clipped"
diff expected egll.taf
test -L link
test "$(ls -l egll.taf | cut -c1-10)" = "-rw-r-----"

# A draft can't be rolled back.
expect_exit 1 egll.taf 3020 2> error
grep -qF "egll.taf:2: the new start, 3020, isn't within the validity 0100/0124" error
diff expected egll.taf

# If the summary can't be printed, the caller is told that the draft was rolled even so.
expect_exit 3 egll.taf 0101 > /dev/full 2> error
grep -qF "0101/0124" egll.taf
grep -qF "the draft was rolled, but its summary was lost" error

# A dry run that can't be printed gives no warning, but a saved roll does, even with no summary.
printf 'EGLL 1506/1612 24010KT CAVOK RMK fine\nFM151000 30030KT 0200 FG\n' > fine
cp fine fog
expect_exit 2 --dry-run fog +6 > /dev/full 2> error
test "$(grep -cF "$advice" error)" = 0
expect_exit 3 fog +6 > /dev/full 2> error
grep -qxF "rollforward: fog:1: $advice" error

# A warning that can't be printed doesn't fail the roll.
echo 'EGLL 1512/1612 30030KT 0200 FG RMK fine' > expected
cp fine fog
"$PROGRAM" --dry-run fog +6 > printed 2>&-
cmp expected printed
"$PROGRAM" fog +6 > summary 2> /dev/full
cmp expected fog
grep -qF "1 change folded in" summary

# A draft of 300,000 changes, which would take minutes if the work grew with their square.
awk 'BEGIN {
  print "EGLL 3018/0124 24010KT CAVOK"
  for (i = 0; i < 100000; i++) print "FM302000 30015KT CAVOK"
  for (i = 0; i < 100000; i++) print "BECMG 3020/3022 7000 # " i "\nTEMPO 3022/0104 RA"
}' > large
awk 'BEGIN {
  print "EGLL 0100/0124 30015KT 7000 NSC"
  for (i = 0; i < 100000; i++) print "# " i "\nTEMPO 0100/0104 RA"
}' > expected
"$PROGRAM" large 0100 > /dev/null 2> error
cmp expected large
awk -v advice="$advice" 'BEGIN {
  for (i = 1; i <= 100000; i++) print "rollforward: large:" 2 * i ": " advice
}' | cmp - error

# As many RMK remarks, of which only the last has wrapped. The draft is refused, and left as it was.
awk 'BEGIN {
  print "EGLL 3018/0124 24010KT CAVOK"
  for (i = 0; i < 300000; i++) print "BECMG 3020/3022 7000 RMK SMALL RISK OF"
  print "TSRA"
}' > large
cp large expected
expect_exit 1 large 0100 2> error
grep -qF 'large:300002: "TSRA" goes on below an RMK remark' error
cmp expected large

# As many temperatures, each after a change that's folded in. Half of them have passed.
awk 'BEGIN {
  print "EGLL 3018/0124 24010KT CAVOK"
  for (i = 0; i < 150000; i++) print "BECMG 3020/3022 WS020/27045KT TX14/3022Z TNM02/0107Z"
}' > large
awk 'BEGIN {
  print "EGLL 0100/0124 24010KT CAVOK WS020/27045KT"
  for (i = 0; i < 150000; i++) print "TNM02/0107Z"
}' > expected
"$PROGRAM" large 0100 > summary
cmp expected large
grep -qF ", 150,000 temperatures dropped" summary

# As many changes, rolled by hours across a month's end. Only the last shows that it has 31 days.
awk 'BEGIN {
  print "EGLL 3018/0124 24010KT CAVOK"
  for (i = 1; i < 300000; i++) print "BECMG 3020/3022 7000"
  print "TEMPO 3122/0104 RA"
}' > large
printf 'EGLL 0100/0124 24010KT 7000 NSC\nTEMPO 0100/0104 RA\n' > expected
"$PROGRAM" large +30 > /dev/null
cmp expected large
