// A model of how names are listed in a reply, written apart from layout.stet.
import ../choir { Section }

pub fn with_and(items: [Text]) -> Text {
  var text = ""
  for at, item in items {
    text += if at == 0 { "" } else if at == items.size - 1 { " and " } else { ", " }
    text += item
  }

  text
}

pub fn listed(sections: [Section]) -> Text {
  if sections.size == 4 { "whole choir" } else { with_and(sections.map(one => "{one.name}")) }
}

pub fn joined(sections: [Section]) -> Text { sections.map(section => section.name).join("+") }

// The words of the text, without its layout.
pub fn squeezed(text: Str) -> Text { text.words().list().join(" ") }
