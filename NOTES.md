# Notes

## Open questions about the spec
None.

## Rules that must always hold
1. A sound change alters every matching word of the sections that I gave it to, at every place
   where it matches, and changes take effect in the order that I gave them. Of matches that overlap,
   it takes the leftmost, and then the longest.
2. If I replay a word's printed history, I get exactly the word that they say now.
3. Singers coin a compound only for an important word that really sounds the same as another
   important word of their own section.
4. After a direction, no section is left with two important words that sound the same.
5. A section that I didn't direct speaks just as it did.
6. No everyday word is ever worn away to nothing, and a line that's refused changes nothing.
7. A printed direction, typed back in, changes exactly the sounds that the original did.
8. A score, played alone into a fresh start with no options, gives every section the same words.
9. One direction never changes a sound twice, or feeds on its own results.
10. No sound change leaves a word both longer than it was and longer than 40 sounds. A compound may.
11. A direction that's taken back leaves no trace in any word, history or song.
12. When a direction is taken back, a section that was never given it keeps every word as it was.
13. `undo year N` is refused if a later direction would then erase or overgrow a word.

## Other rules that a user would notice
- The first 24 of the 52 words are important. A collision takes two of those, and any other pair of
  words may sound the same for good.
- If a change would delete every sound of a word, the whole direction is refused.
- The old song takes up no compounds. It keeps its old words, and sings them with every sound change
  of the singer's section.
- A direction takes 50 years for the whole choir, whoever it's given to, even if no word matches.
- A direction that could never alter any word, such as "raise every stop", is refused as a mistake.
- A direction that could match only a word of one sound is refused for that, even if its verb is idle
  too or the choir has such a word. Stress counts, as in "raise stressed e after a vowel or at the
  start, at the end". One that could match no word at all is refused as idle. A list with a run in
  it can match a longer word, so "turn e and a+i into o at the start at the end" is taken.
- A direction that would grow a word past 40 sounds is refused in the name of the first such
  section, from sopranos to basses, and of its first such word in the list.
- Collisions are judged after every word has changed. The word that's listed first keeps its form.
- A compound puts another word's present form in front, and never sounds like a word in use. Words
  are repaired in the order of the list, so one that lends its form may get a compound just after.
- Singers prefer a helper that fits the meaning, then one that doesn't sound like the word itself,
  and then one that isn't a compound. If none fits, they take the shortest of those that are left.
- A history leaves out the changes that didn't alter the word.
- In `history go`, a meaning wins, so a word that has come to sound like "go" has to be asked for by
  its own meaning. "of" is skipped if anything follows it, so for a word that sounds so, write
  `altos: history of`.
- Sections speak one dialect whenever all of their words sound the same, so they can merge again.
- `dialects` calls it just an accent when two dialects share 85% of their words or more. From 60% they
  follow each other easily, from 30% they have to speak slowly, and below that they need an
  interpreter.
- A direction that's addressed to a singer goes to that singer's whole section. `undo`, `score`,
  `seed` and `dialects` are always about the whole choir.
- `seed N` takes any number that `--seed` does, and replaces any earlier seed. Who is being led stays
  as it was. It's refused while the score holds a direction, but a bad number is pointed out first.
- `undo year N` reads its number as `seed` does, and points out a bad one before it looks at the
  score. The years in every section's histories move with the score.
- A refused `undo year N` names the first later direction that would harm a word, by the year that
  `score` now gives it, and quotes the word as it would have sounded just before that direction.
- "all the altos" means just the altos. Any other address that names both the whole choir and a part
  of it, such as "the bass choir" or "Mira and everyone", is refused.
- In a list of sounds, "and", "or" and a comma all mean "any of these", apart from the "and" of
  "between ... and ...".
- "between labial and velar stops" shares no noun, since its two sides are two lists. It means after
  any labial and before a velar stop.
- No article follows a "+", so "a" is always the vowel there. "+" joins sounds only in a direction.
- A run takes one pair of brackets at most, with or without spaces on either side of each. Brackets
  never part a run, so "labial [stop+u]" is refused.
- Periods and double quotes are ignored in a direction, so they may follow its closing "!" or "?", of
  which there may be several. A tab counts as a space beside a "#". In "drop h! #why" there's no
  comment, so the "!" doesn't end the direction, and is the mark that's named.
- The hint about "+" follows just the refusals that ask for a sound. In "drop e and ai" the list ends
  at "e", so the refusal asks for a condition, and has no hint.
- `insert` names its sounds and then its conditions, and takes no "initial", "final" or stress.
  "everywhere" isn't a condition.
- Before a vowel, "a" is the vowel, so "before a u" means "before a or u". In "drop a final h" it's an
  article.
- "stressed", "unstressed", "initial" and "final" apply to the whole list that follows. Only vowels
  have stress, so "drop unstressed vowels and h" is refused, and takes two directions.
- Two items may be listed with nothing between them only where single sounds meet, as in "p t k".
  That goes for runs too, so "drop a+i a+u" is a list of two. A class right beside a sound, as in "the
  vowel e", is refused, and so is one right after a plural, as in "nasals labials".
- A line that isn't understood gets its reason on standard output, and the exit code stays 0.
