// The neighbors that the server plays. Each has a habit that people can learn to read.
pub table Computer | title: Str | habit: Str {
  heron            | "Heron"    | "Plays it safe"
  otter            | "Otter"    | "Cuts it close"
  macaque          | "Macaque"  | "Bluffs at first"
}

// This stands in for an account's id, none of which has a colon.
pub fn Computer.id(self) -> Text { "computer:{@name}" }

pub fn with_id(id: Str) -> Computer? { Computer.all.first_where(computer => computer.id() == id) }

// The rules share this with the code, so its claim spells out the ids.
pub fn is_computer(id: Str) -> Bool {
  claim result == (id == "computer:heron" or id == "computer:otter" or id == "computer:macaque")

  with_id(id) is not none
}
