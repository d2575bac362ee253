// What the companies are called.
import ../life/rhythm { Group, Rhythm }

const words: List<Text> = [
  "Sedge", "Amber", "Rush", "Willow", "Fern", "Cinder", "Moss", "Lotus", "Reed", "Bramble",
  "Iris", "Pebble", "Clove", "Juniper", "Dusk", "Hazel", "Quill", "Otter", "Newt", "Ginger",
  "Alder", "Thistle", "Wren", "Cypress", "Mallow", "Flint", "Sorrel", "Birch", "Poppy", "Tansy",
]

// When the words run out, they come round again as "Sedge 2" and so on.
fn name_at(position: Size) -> Text {
  (word, round) = (words[position % words.size], position / words.size + 1)
  if round == 1 { word } else { "{word} {round}" }
}

// The rhythms that have had a company, in the order in which they first did.
pub type Names { named: List<Rhythm> }

pub fn Names.new() -> Names { Names { named: [] } }

pub spec fn Names.has(self, rhythm: Rhythm) -> Bool { @named.has(rhythm) }

// Whether each rhythm that had a name still has the same one.
pub spec fn Names.keeps(self, was: Names) -> Bool {
  every rhythm in was.named {
    @has(rhythm) and @of(:company(rhythm)) == was.of(:company(rhythm))
  }
}

// Names each of these rhythms that has no name yet.
pub fn Names.give(edit self, rhythms: [Rhythm]) {
  claim @keeps(old self)
  claim every rhythm: Rhythm {
    @has(rhythm) == ((old self).has(rhythm) or rhythms.has(rhythm))
  }

  @named.append(rhythms.filter(rhythm => not @named.has(rhythm)))
}

pub fn Names.of(self, group: Group) -> Text {
  match group {
    :company(rhythm) => name_at(@named.find(rhythm) else panic("a company has no name"))
    :strays => "Strays"
  }
}

pub proof fn names_never_repeat(names: Names, one: Rhythm, other: Rhythm) {
  claim if names.has(one) and names.has(other) and one != other {
    names.of(:company(one)) != names.of(:company(other))
  }
}
