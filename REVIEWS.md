# Reviews

## 2027-01-07, at c4e6b39
**No bug found.** Two flaws of wording, a proof that covers nothing, and some gaps for the owner are
listed below.

### What I tried
- 682 random games in the built program, against a model of my own: about 28,000 directions with
  runs, stress and conditions, and 4,300 of `undo year N`, of which 18 were refused. The forms in all
  208 histories of each game matched. Each score, played into a fresh start, gave the same histories,
  words, song, dialects and score.
- Odd wording and punctuation, the edges of years and seeds, 20,000 seeds, 300,000 lines of jumbled
  words, and a vocabulary merged into one sound. Nothing panicked or hung.
- A score that's cut short, played twice, played in mid-game, or saved with CR LF and a byte-order
  mark, and the program piped into itself.
- 2,000 directions take 0.4 s, and one `undo` then takes 0.2 s. Each `undo` replays the score, so
  undoing all 2,000 one by one takes 80 s, and all of 200 takes 1 s. I don't count that as a bug.

### Flaws of wording, which change no word
- `drop vowel between voiceless` is printed as "between voicelesss". It does read back rightly.
- `voice consonant`, given twice, says "No word matches" the second time. Nearly every word matches,
  and none is altered.

### A proof that covers nothing
README.md called it proved that a plain `undo` takes the last direction. Those claims are on
`undo_last` in src/session.stet, which nothing calls. In a scratch copy, I made a plain `undo` take
the *first* direction, and sent a direction for a named singer to whoever is being led. All 67 claims
were still proved. The committed program does both rightly, and README.md now calls them only tested.

### For the owner to decide
These follow README.md or NOTES.md, or come of what they advise, but could hurt a user.
1. **A damaged score gives another language, and exits with 0.** If its last line, `whole choir: drop
   every h before a vowel`, is cut after "h", every h is dropped with no warning. If one of its lines
   is refused, the rest are still played, each 50 years early, and the refusal is one line among all
   the replies. The count in the heading and the `# year` comments aren't checked.
2. **A score saved with no final newline swallows the first line typed.** With README.md's `cat
   score.txt - | tmp/main`, a `drop k` lands in the comment `# year 100`, and is lost without a word.
3. **Saving the whole output as a score adds two directions.** The greeting's examples are obeyed
   when it's played, so `echo score | tmp/main | tmp/main` ends in the year 100. A `seed` line after
   them is refused, and the score is then played on the wrong vocabulary.
4. **The vowel a is taken for an article.** `drop a t k` keeps every a, `turn a w into o` changes every
   w, and `turn o into a w` gives just w. Only the reply's first line shows it.
5. **A shared noun can reach more sounds than were meant.** `lower high and mid front vowels` lowers
   u too (huro > horo), and `soften labial and velar voiced stops` softens p. `between labial and
   velar stops` takes in m, f, v and w on the left. Here too, only the first line shows it.
6. **A linguist's marks are dropped, and the rest is obeyed.** `drop e#` drops every e and not just a
   final one, `turn e: into i` changes every e, and `drop h before !a` means "before a". Neither
   README.md nor `help` says that these marks are ignored, or that `#` begins a comment.
