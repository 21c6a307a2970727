#!/bin/sh
# Plays the built program, $PROGRAM, through pipes. It runs in an empty folder.
set -eu

echo sounds | "$PROGRAM" > out
grep -q 'nasal  *m n ñ ŋ' out

# Each reply arrives while the input is still open.
mkfifo to_choir from_choir
"$PROGRAM" < to_choir > from_choir &
exec 3> to_choir 4< from_choir
echo 'raise every vowel before a nasal' >&3
timeout 20 sh -c 'while read -r line; do case $line in *"coin tirusina"*) exit 0;; esac; done; exit 1' <&4
exec 3>&-
cat <&4 > /dev/null
wait $!

# Bytes that aren't text, and a very long line, are answered like any other mistake.
{ printf '\377\033[2J\n'; head -c 1000000 /dev/zero | tr '\0' x; printf '\nquit\n'; } | "$PROGRAM" > out
[ "$(grep -c "doesn't know" out)" = 2 ]
grep -q 'lay down the baton' out

# After 100,000 years, the printed score still leads a new choir, with no seed, to the same words.
for _ in $(seq 250); do
  cat <<'LINES'
raise every vowel before a nasal
altos: voice every stop between vowels
basses, tenors: drop every unstressed vowel at the end
soften every stop after a vowel
sopranos: lower every stressed vowel
harden every fricative
tenors: palatalize every consonant before a front vowel
devoice every consonant at the start
LINES
done > directions
{ cat directions; echo score; } | "$PROGRAM" --seed 3 | sed -n '/^# The score/,$p' > score
grep -q '# year 100000$' score
{ cat directions; echo words; } | "$PROGRAM" --seed 3 | sed -n '/^The words of/,$p' > first
{ cat score; echo words; } | "$PROGRAM" | sed -n '/^The words of/,$p' > second
[ -s first ]
cmp first second

# Taking back the first of them all leaves the words, histories and song that the others give alone.
requests='score\nwords\nhistory moon\nsing\n'
{ cat directions; echo 'undo year 50'; printf "$requests"; } | "$PROGRAM" > out
grep -q '^The 1,999 directions after it now come 50 years earlier' out
sed -n '/^# The score/,$p' out > first
{ sed 1d directions; printf "$requests"; } | "$PROGRAM" | sed -n '/^# The score/,$p' > second
[ -s first ]
cmp first second

# README.md's way to carry on from a score keeps the first typed line, even with no final newline.
printf 'basses: drop every h  # year 50' > score.txt
echo 'drop k' | (cat score.txt; echo; cat) | "$PROGRAM" > out
grep -q '^Year 100. You teach the whole choir to drop every k' out

# A run may be of any length, and a word that it would swell is left as it was.
run=$(yes a | head -n 500000 | paste -sd+ -)
printf 'drop %s\nturn vowel into %s\ninsert %s after a vowel\nscore\n' "$run" "$run" "$run" | "$PROGRAM" > out
grep -q '^No word matches' out
[ "$(grep -c '^The sopranos refuse: sina, "sun", would grow past 40 sounds' out)" = 2 ]
grep -q '^# The score: 1 direction so far' out

# So may one in brackets, and a mark or a capital is found at the far end of it.
printf 'drop [%s], z\ndrop %s#\ndrop %s+N\nscore\n' "$run" "$run" "$run" | "$PROGRAM" > out
grep -q "^The choir doesn't know the mark \"#\"" out
grep -q '^Is "N" a sound or a class' out
grep -q '^# The score: 1 direction so far' out
grep -q '^whole choir: drop every \[a+a+.*+a\] and z  # year 50$' out

# A long score of runs, in which many directions are refused for growth, also plays again.
for _ in $(seq 50); do
  cat <<'LINES'
insert uh between consonants
altos: swap vowel+liquid
turn vowel into a+i
basses: turn a+i into e
sopranos, tenors: drop unstressed vowel+stop
LINES
done > directions
{ cat directions; echo score; echo words; } | "$PROGRAM" > out
grep -q 'would grow past 40 sounds' out
sed -n '/^The words of/,$p' out > first
{ sed -n '/^# The score/,/^$/p' out; echo words; } | "$PROGRAM" | sed -n '/^The words of/,$p' > second
[ -s first ]
cmp first second
