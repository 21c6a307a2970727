# Reviews

## 2027-01-07, at c4e6b39
**No bug found.** Two flaws of wording, a proof that covers nothing, and some gaps for the owner are
listed below.

### What I tried
- 682 random games in the built program, against a model of my own: about 28,000 directions with
  runs, stress and conditions, and 4,300 of `undo year N`, of which 18 were refused. The forms in all
  208 histories of each game matched. Each score, played into a fresh start, gave the same histories,
  words, song, dialects and score.
- Odd wording and punctuation, the edges of years and seeds, 20,000 seeds, 300,000 lines of jumbled
  words, and a vocabulary merged into one sound. Nothing panicked or hung.
- A score that's cut short, played twice, played in mid-game, or saved with CR LF and a byte-order
  mark, and the program piped into itself.
- 2,000 directions take 0.4 s, and one `undo` then takes 0.2 s. Each `undo` replays the score, so
  undoing all 2,000 one by one takes 80 s, and all of 200 takes 1 s. I don't count that as a bug.

### Flaws of wording, which change no word
- `drop vowel between voiceless` is printed as "between voicelesss". It does read back rightly.
- `voice consonant`, given twice, says "No word matches" the second time. Nearly every word matches,
  and none is altered.

### A proof that covers nothing
README.md called it proved that a plain `undo` takes the last direction. Those claims are on
`undo_last` in src/session.stet, which nothing calls. In a scratch copy, I made a plain `undo` take
the *first* direction, and sent a direction for a named singer to whoever is being led. All 67 claims
were still proved. The committed program does both rightly, and README.md now calls them only tested.

### For the owner to decide
These follow README.md or NOTES.md, or come of what they advise, but could hurt a user.
1. **A damaged score gives another language, and exits with 0.** If its last line, `whole choir: drop
   every h before a vowel`, is cut after "h", every h is dropped with no warning. If one of its lines
   is refused, the rest are still played, each 50 years early, and the refusal is one line among all
   the replies. The count in the heading and the `# year` comments aren't checked.
2. **A score saved with no final newline swallows the first line typed.** With README.md's `cat
   score.txt - | tmp/main`, a `drop k` lands in the comment `# year 100`, and is lost without a word.
3. **Saving the whole output as a score adds two directions.** The greeting's examples are obeyed
   when it's played, so `echo score | tmp/main | tmp/main` ends in the year 100. A `seed` line after
   them is refused, and the score is then played on the wrong vocabulary.
4. **The vowel a is taken for an article.** `drop a t k` keeps every a, `turn a w into o` changes every
   w, and `turn o into a w` gives just w. Only the reply's first line shows it.
5. **A shared noun can reach more sounds than were meant.** `lower high and mid front vowels` lowers
   u too (huro > horo), and `soften labial and velar voiced stops` softens p. `between labial and
   velar stops` takes in m, f, v and w on the left. Here too, only the first line shows it.
6. **A linguist's marks are dropped, and the rest is obeyed.** `drop e#` drops every e and not just a
   final one, `turn e: into i` changes every e, and `drop h before !a` means "before a". Neither
   README.md nor `help` says that these marks are ignored, or that `#` begins a comment.

## 2027-01-07, at bda4a86: a second look
**No bug found.** The review above checked the forms in histories, so this one checked the other
replies, the refusals and earlier versions. Three flaws and five more gaps are listed below.

### What I tried
- 400 random games, with 11,862 directions taken and 9,204 compounds, against a model of my own. The
  altered words, the rivals in complaints, "Nobody minds", "Overheard", the counts and false friends
  in `dialects`, `talk` and the song all matched. I took each compound's form from `words`, so its
  helper wasn't checked. `history` found each word by its sound, in letters and as typed on a plain
  keyboard, unless that spelled a meaning, as NOTES.md says.
- 20,000 random directions over a, e and t, each tried by brute force on every word of up to seven
  of those sounds. Just the 3,626 idle ones were refused as idle, and just the 178 that match only a
  word of one sound were refused for that.
- The 37 cases of examples.jsonl and of the last three tickets all pass. In 150 random games each,
  builds from before runs and from before `undo year` gave today's replies, apart from the hint about
  "+". I also played 200 scores from each of three earlier builds. Each that gave other words had a
  line that's refused today (see gap 11).
- About 110 lines as a linguist might word them, odd numbers after `--seed`, decomposed letters, a
  real terminal with Ctrl-D, Ctrl-C and pasted lines, unreadable input and a full disk.
- The open question in NOTES.md. The refusal named the right year, and taking that back first worked.

### Flaws, which change no word
- A gloss keeps every helper that has since worn away. After 20 of `drop initial consonant and vowel
  before vowel or consonant`, ki is "eye-eye-…-weep", with 18 of "eye". So 2,000 directions that each
  wear away 23 compounds print 260 MB in 20 s, though 100 take 0.04 s. No real game is like that.
- If a compound only restores the form that a word had, "Overheard" quotes a saying without the word,
  the same for old and young: `raise e before n`, then `drop initial t+i+r+u before s`.
- After `basses: turn o into u`, `talk` says that the basses' suli, "salt", is misheard as "reed".
  `dialects` leaves it out of the false friends, since it means "reed" to the basses too.

### For the owner to decide
These go on from the six above. Each follows the tickets or NOTES.md, but could hurt a user.

7. **"+" doesn't reach across a list.** `insert e at the start before s+p, t or k` is meant for sp, st
   and sk, but turns tela into etela and kiru into ekiru. The reply and the histories print "before
   s+p or t or k", which still reads as it was meant, so replaying it by hand can give another word.
   That's the harm that "labial and velar stops" once did. README.md warns of no such thing.
8. **Two of `undo year N`, read off one score, take back the wrong direction.** With four directions,
   `undo year 50` and then `undo year 100` remove those that were listed for 50 and 150. The replies
   say so, but a direction can't be put back in its place without typing all the later ones again.
   README.md could advise taking back the latest first.
9. **`undo # year 100` takes back the last direction.** `score` prints each year as `# year 100`, so
   it's natural to copy that, but it's a comment. `undo #1` does the same, though `undo 100` is refused.
10. **A linguist's capitals are read as single sounds.** V and N often stand for any vowel and any
    nasal. `raise vowels before N` leaves out m, and `voice s between V and V` means "between v and
    v" and uses up 50 years. Only the reply's first line shows it.
11. **An old score can be refused in a way that README.md doesn't list.** The build at 84ae7e0 took
    and printed `drop every unstressed vowel and h at the end`, and altered words by it. Today that
    line is refused, and the rest is played without it, as in gap 1.
