// A model of a direction's news. It checks each printed line against what speech.tests says has
// changed.
import ../choir { Section }
import ./printed_lists { listed, squeezed, with_and }
import ./speech { Entry, Speech }

const singers: List<List<Text>> = [
  ["Mira", "Lio"],
  ["Noor", "Edda"],
  ["Tam", "Ivo"],
  ["Orso", "Bruna"],
]

// `before` and `after` have the speech of all four sections.
pub fn expect_news(
  printed: Str,
  sections: [Section],
  before: [Speech],
  after: [Speech],
  year: Int,
) {
  if not printed.starts_with("\nAmong the ") {
    for section in sections {
      expect_block(printed, sections, before[Int(section)], after[Int(section)], year)
    }

    return
  }

  // Each section that was addressed is under exactly one heading, and no other section is.
  var reported = List<Section>()
  blocks = printed.split_text("\nAmong the ")[1..]
  expect blocks.size > 1
  for block in blocks {
    (heading, some(body)) = block.cut_text(":\n") else panic("no heading")
    group = Section.all.filter(section => heading.contains(section.name))
    expect heading == listed(group)
    reported.extend(group)
    for section in group {
      expect_block(body, group, before[Int(section)], after[Int(section)], year)
    }
  }

  expect reported.sorted_by(section => Int(section)) == sections
}

// Accounts for every line of one section's news.
fn expect_block(printed: Str, group: [Section], before: Speech, after: Speech, year: Int) {
  var altered = List<Text>(), repairs = List<Text>(), pairs = List<(Text, Text)>()
  for at, entry in after {
    var form = copy before[at].form
    for event in entry.events.filter(event => event.year == year) {
      match event.cause {
        :change(_) => altered.push("{entry.name} {form} > {event.form}")
        :repair(repair) => {
          pairs.push((repair.rival, entry.name))
          repairs.push(
            "Both {repair.rival} and {entry.name} are {form}, so they coin {event.form}, \"{entry.gloss}\"."
          )
        }
      }

      form = event.form
    }
  }

  if altered.is_empty() {
    expect printed == "No word matches, so their speech stays as it was.\n"
    return
  }

  (news, some(overheard)) = printed.cut_text("Overheard: ") else panic("nothing was overheard")
  lines = news.lines()
  title = "It alters {altered.size} word{if altered.size > 1 { "s" } else { "" }}:"
  expect squeezed(lines.filter(line => not line.contains(" complains: ")).join(" "))
    == ([title] + altered + repairs + new_homophones(before, after)).join(" ")

  complaints = lines.filter(line => line.contains(" complains: "))
  expect complaints.size == pairs.size
  for at, (rival, name) in pairs { expect_complaint(complaints[at], group, rival, name, after) }
  expect_overheard(overheard, before, after)
}

// The important words are listed in pairs, and each pair has a story. Any other two are just named.
fn expect_complaint(line: Str, group: [Section], rival: Str, name: Str, speech: Speech) {
  (singer, words) = line.cut_text(" complains: ")
  expect group.any(section => singers[Int(section)].any(one => one == singer))
  has_story = speech.chunks(2).any(pair => pair[0].name == rival and pair[1].name == name)
  expect (words == "\"Do you mean {rival} or {name}? We can't go on like this!\"") == not has_story
}

fn new_homophones(before: Speech, after: Speech) -> List<Text> {
  var lines = List<Text>()
  for entry in after {
    alike = after.filter(other => other.form == entry.form).map(other => other.name)
    earlier = before.filter(other => alike.has(other.name))
    if earlier.any(other => other.form != earlier[0].form) {
      lines.push_unique("Nobody minds that {entry.form} now means {with_and(alike)}.")
    }
  }

  lines
}

// The two generations differ, and each says its own form of the same words.
fn expect_overheard(printed: Str, before: Speech, after: Speech) {
  [_, first, second] = printed.lines() else panic("not three lines")
  elders = (first.strip_prefix("  the old say ") else panic("no elders")).words().list()
  young = (second.strip_prefix("  the young say ") else panic("no young")).words().list()
  expect elders != young and elders.size == young.size
  shifts = before.map(entry => "{entry.form} {form_of(after, entry)}")
  for at, word in elders { expect shifts.has("{word} {young[at]}") }
}

fn form_of(speech: Speech, entry: Entry) -> Text {
  (speech.first_where(other => other.name == entry.name) else panic("no such word")).form
}
