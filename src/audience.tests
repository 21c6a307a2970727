import ./session { Session }

// The words that an address is made of, and the section that each one names.
table Call | word: Str  | section: Section? {
  sopranos | "sopranos" | :sopranos
  altos    | "altos"    | :altos
  bass     | "bass"     | :basses
  tam      | "Tam"      | :tenors
  all_of   | "all"      | none
  everyone | "everyone" | none
  choir    | "choir"    | none
  tutti    | "tutti"    | none
  whole    | "whole"    | none
  the      | "the"      | none
  also     | "and"      | none
  comma    | ","        | none
}

test "an address that has names reaches just their sections, or nobody" (calls: List<Call>) {
  var session = Session()
  founders = session.reply("words")
  reply = session.reply("{calls.map(call => call.word).join(" ")}: turn w into v")

  changed = Section.all.filter(section => session.reply("words {section.name}").contains("velo"))
  named = Section.all.filter(section => calls.any(call => call.section == section))
  if reply.starts_with("Year 50.") {
    expect if named.is_empty() { changed == Section.all } else { changed == named }
  } else {
    expect session.reply("words") == founders
  }
}
