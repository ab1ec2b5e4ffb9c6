// Where the child is in the page.
import ./levels

pub type Screen = level(number: Int) | puzzle_list | puzzle(id: Int)

// The name that it's saved under.
pub fn Screen.id(self) -> Text {
  match self {
    :level(number) => levels.all[number].id
    :puzzle_list => "puzzles"
    :puzzle(id) => "puzzle_{id}"
  }
}

pub fn Screen.with_id(id: Str) -> Screen? {
  if id == "puzzles" { return :puzzle_list }
  if id.strip_prefix("puzzle_") is some(number) { return :puzzle(try number.to_int()) }
  :level(try levels.all.find_where(level => level.id == id))
}
