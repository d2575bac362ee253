// What the companies are called.
import ../life/rhythm { Group, Rhythm }

const words: List<Text> = [
  "Sedge", "Amber", "Rush", "Willow", "Fern", "Cinder", "Moss", "Lotus", "Reed", "Bramble",
  "Iris", "Pebble", "Clove", "Juniper", "Dusk", "Hazel", "Quill", "Otter", "Newt", "Ginger",
  "Alder", "Thistle", "Wren", "Cypress", "Mallow", "Flint", "Sorrel", "Birch", "Poppy", "Tansy",
]

// When the words run out, they come round again as "Sedge 2" and so on.
fn name_at(position: Size) -> Text {
  (word, round) = (words[position % words.size], position / words.size + 1)
  if round == 1 { word } else { "{word} {round}" }
}

// The rhythms that have had a company, in the order in which they first did.
pub type Names { named: List<Rhythm> }

pub fn Names.new() -> Names { Names { named: [] } }

// A rhythm that already has a name keeps it.
pub fn Names.give(edit self, rhythm: Rhythm) {
  if not @named.has(rhythm) { @named.push(rhythm) }
}

pub fn Names.of(self, group: Group) -> Text {
  match group {
    :company(rhythm) => name_at(@named.find(rhythm) else panic("a company has no name"))
    :strays => "Strays"
  }
}
