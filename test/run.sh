#!/bin/sh
# Runs the built program, $PROGRAM, on real files. It starts in an empty folder.
set -eu
. "$(dirname "$0")/helpers.sh"

# These are saved as Notepad would save them, with a byte-order mark and CR LF.
printf '\357\273\277Term\r\n- Term\r\nLaw\r\n- Governing law\r\n' > template
printf '\357\273\277- unlimited liability\r\n' > forbidden
printf '\357\273\277Term\r\nGoverning law\r\n' > good
printf 'Term\r\n\r\nUnlimited\r\n  LIABILITY applies.\r\n' > bad
mkdir folder

expect_exit 0 -t template -f forbidden good > out
expect_exit 1 -t template -f forbidden good bad > out
diff - out <<'END'
good: PASS
bad: FAIL, 2 problems
  missing: "Law"
    looked for "Governing law"
  forbidden: "unlimited liability"
    line 3: "«Unlimited LIABILITY» applies."
END

expect_exit 2 -t template -f forbidden folder good > out
grep -q '^folder: NOT CHECKED' out
grep -q '^good: PASS' out

# A report that was lost isn't a success.
[ ! -c /dev/full ] || expect_exit 2 -t template -f forbidden good > /dev/full

# Nor is a count that was lost, even if there was nothing else to print.
[ ! -c /dev/full ] || expect_exit 2 -t template -f forbidden -p good > /dev/full

# The count is still the last line where both streams go to one place, as in a terminal.
code=0
"$PROGRAM" -t template -f forbidden -p folder good > out 2>&1 || code=$?
[ "$code" = 2 ]
[ "$(tail -n 1 out)" = '2 drafts: 1 with problems, 1 ready for a lawyer' ]
