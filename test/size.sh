#!/bin/sh
# Runs the built program on far more than a day's drafts, and on one huge line.
set -eu
. "$(dirname "$0")/helpers.sh"

awk 'BEGIN { for (n = 1; n <= 200; n++) print "Clause " n "\n- Article " n "\n- Section " n }' > template
awk 'BEGIN { for (n = 1; n <= 2000; n++) print "- banned wording " n "!" }' > forbidden

# 100 drafts of about 100 pages each.
awk 'BEGIN {
  for (n = 1; n <= 200; n++) {
    print "ARTICLE  " n
    for (line = 0; line < 20; line++) print "The Supplier’s staff shall perform the Services with reasonable care and skill."
  }
}' > draft-0
for n in $(seq 99); do cp draft-0 "draft-$n"; done
expect_exit 0 -t template -f forbidden draft-* > out
[ "$(grep -c ': PASS$' out)" = 100 ]

# One line of 8 MB, with 200,000 problems and every clause missing.
awk 'BEGIN { for (n = 0; n < 200000; n++) printf "some filler text and BANNED wording 7! " }' > long
expect_exit 1 -t template -f forbidden long > out
[ "$(head -n 1 out)" = 'long: FAIL, 200,200 problems' ]
[ "$(grep -c '^    line 1: ' out)" = 200000 ]

# One letter with half a million accents, each after a soft hyphen, and then a forbidden phrase.
awk 'BEGIN { printf "e"; for (n = 0; n < 500000; n++) printf "\302\255\314\201"; print "\nbanned wording 7!" }' > accents
expect_exit 1 -t template -f forbidden accents > out
[ "$(tail -n 1 out)" = '    line 2: "«banned wording 7!»"' ]

# A phrase with a million invisible characters in the middle.
awk 'BEGIN { printf "ban"; for (n = 0; n < 1000000; n++) printf "\302\255"; print "ned wording 7!" }' > hidden
expect_exit 1 -t template -f forbidden hidden > out
grep -q '^  forbidden: "banned wording 7!"$' out

# A million words that are split at a line's end, and then a phrase that's split by as many blank lines.
awk 'BEGIN {
  for (n = 0; n < 500000; n++) printf "un-\nlim\302\255\nited "
  printf "ban-"
  for (n = 0; n < 1000000; n++) print ""
  print "ned wording 7!"
}' > split
expect_exit 1 -t template -f forbidden split > out
[ "$(tail -n 1 out)" = '    line 1000001: "ited «ban- ned wording 7!»"' ]

# Over a million mentions that are parts of words and numbers, and two that are joined across a million
# invisible characters. All of it is one paragraph, so each line is looked at for a mail header.
printf 'Volume\n- 500\nExit\n- can\nNotice\n- ๕\n' > parts
awk 'BEGIN {
  for (n = 0; n < 500000; n++) print "1,500 can’t ๑๕"
  printf "1,"
  for (n = 0; n < 1000000; n++) printf "\302\255"
  printf "500 can"
  for (n = 0; n < 1000000; n++) printf "\302\255"
  print "’t ban\037\fned wording 7!"
}' > joined
expect_exit 1 -t parts -f forbidden joined > out
[ "$(head -n 1 out)" = 'joined: FAIL, 4 problems' ]
[ "$(grep -c '^  missing: ' out)" = 3 ]

echo 'MIME-Version: 1.0' >> joined
expect_exit 2 -t parts -f forbidden joined > out
grep -q '^joined: NOT CHECKED' out

# A list that's too large to search for is refused, and no draft passes.
LC_ALL=C awk 'BEGIN {
  srand(1)
  for (n = 0; n < 50000; n++) {
    printf "- x"
    for (i = 0; i < 100; i++) printf "%c%c%c", 33 + int(rand() * 94), 195 + int(rand() * 29), 128 + int(rand() * 64)
    print "x"
  }
}' > endless
expect_exit 2 -t template -f endless draft-0 > out
[ ! -s out ]
grep -q 'too many, or too long' err

# Headings are told from mentions in one pass, however long a line, a label or a gap is.
printf '> It is agreed\nOne\n= 1\nTerm\n= Term\nFees\n= Fees\n' > headings
awk 'BEGIN {
  for (n = 0; n < 200000; n++) print "2. Fees ..... " n
  print "It is agreed"
  for (n = 0; n < 500000; n++) printf "1. "
  for (n = 0; n < 500000; n++) printf " term"
  for (n = 0; n < 500000; n++) printf " "
  printf "\nSec-"
  for (n = 0; n < 500000; n++) print ""
  print "tion 2. Term"
}' > mentions
expect_exit 1 -t headings -f forbidden mentions > out
diff - out <<'END'
mentions: FAIL, 1 problem
  missing: "Fees"
    looked for heading "Fees"
    mentioned on line 1: "2. «Fees» ..... 0"
END

# A batch of thousands shows each draft that has problems, and no other.
printf 'It is agreed\n1\nTerm\nFees\n' > good
printf 'It is agreed\n1\nTerm\n' > bad
batch=$(awk 'BEGIN { for (n = 0; n < 2000; n++) print "good bad good" }')
expect_exit 1 -p -t headings -f forbidden $batch > out
[ "$(grep -c '^bad: FAIL, 1 problem$' out)" = 2000 ]
[ "$(grep -c '^good' out)" = 0 ]
[ "$(tail -n 1 out)" = '6,000 drafts: 2,000 with problems, 4,000 ready for a lawyer' ]
