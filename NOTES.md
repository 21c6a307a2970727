# Notes

## Open questions about the spec
None.

## Rules that must always hold
1. A sound change alters every matching word of the sections that I gave it to, at every place
   where it matches, and changes take effect in the order that I gave them. Of matches that overlap,
   it takes the leftmost, and then the longest. It never changes a sound twice, or feeds on its own
   results.
2. If I replay a word's printed history, I get exactly the word that they say now.
3. Singers coin a compound only for an important word that really sounds the same as another
   important word of their own section. After a direction, no section is left with two such words.
4. A section keeps every word as it was when I give a direction to others, or take back one that it
   was never given.
5. No sound change wears an everyday word away to nothing, or leaves a word both longer than it was
   and longer than 40 sounds, though a compound may. A direction that would is refused whole, and so
   is an `undo year N` after which a later direction would.
6. A line that's refused changes nothing.
7. A printed direction, typed back in, changes exactly the sounds that the original did. A score,
   played alone into a fresh start with no options, gives every section the same words.
8. A direction that's taken back leaves no trace in any word, history or song.

## Other rules that a user would notice
**Words and dialects**
- The important words are the first 24 of the 52.
- Collisions are judged after every word has changed. Words are then repaired in the order of the
  list, so one that lends its form may get a compound just after.
- Singers prefer a helper that fits the meaning, then one that doesn't sound like the word itself,
  and then one that isn't a compound. If none fits, they take the shortest of those that are left.
- A direction takes 50 years for the whole choir, whoever it's given to, even if no word matches.
- Sections speak one dialect whenever all of their words sound the same, so they can merge again.
- `dialects` calls it just an accent when two dialects share 85% of their words or more. From 60% they
  follow each other easily, from 30% they have to speak slowly, and below that they need an
  interpreter.

**Addresses and requests**
- A direction that's addressed to a singer goes to that singer's whole section. `score` and
  `dialects` are about the whole choir, whoever is addressed.
- "all the altos" means just the altos. Any other address that names both the whole choir and a part
  of it, such as "the bass choir" or "Mira and everyone", is refused.
- In `history go`, a meaning wins, so a word that has come to sound like "go" has to be asked for by
  its own meaning. "of" is skipped if anything follows it, so for a word that sounds so, write
  `altos: history of`.
- `seed N` and `undo year N` read any number that `--seed` does, and point out a bad one before they
  look at the score.

**Wording a direction**
- In a list of sounds, "and", "or" and a comma all mean "any of these", apart from the "and" of
  "between ... and ...".
- Two items may be listed with nothing between them only where single sounds meet, as in "p t k" or
  "a+i a+u". A class right after a plural, as in "nasals labials", is refused.
- Before a vowel, "a" is the vowel, so "before a u" means "before a or u". In "drop a final h" it's an
  article.
- "stressed", "unstressed", "initial" and "final" apply to the whole list that follows. Only vowels
  have stress, so "drop unstressed vowels and h" is refused, and takes two directions.
- `insert` names its sounds and then its conditions, and takes no "initial", "final" or stress.
  "everywhere" isn't a condition.
- "+" joins sounds only in a direction.
- A run takes one pair of brackets at most, and they never part it, so "labial [stop+u]" is refused.
  Brackets need no spaces inside or round them, as in "before[s+p]", but a verb needs a space after
  it, so `drop[k+t]` is refused.
- Periods and double quotes are ignored in a direction, so they may follow its closing "!" or "?", of
  which there may be several. A tab counts as a space beside a "#". In "drop h! #why" there's no
  comment, so the "!" doesn't end the direction, and is the mark that's named.

**Refusals**
- A line that isn't understood gets its reason on standard output, and the exit code stays 0.
- The hint about "+" follows just the refusals that ask for a sound. In "drop e and ai" the list ends
  at "e", so the refusal asks for a condition, and has no hint.
- A direction that could match only a word of one sound is refused for that, even if its verb is idle
  too or the choir has such a word. Stress counts, as in "raise stressed e after a vowel or at the
  start, at the end". One that could match no word at all is refused as idle. A list with a run in
  it can match a longer word, so "turn e and a+i into o at the start at the end" is taken.
- The first section that a refusal names is counted from sopranos to basses, and its first word in
  the order of the list.
- A refused `undo year N` names the later direction by the year that `score` now gives it, and quotes
  the word as it would have sounded just before that direction.
