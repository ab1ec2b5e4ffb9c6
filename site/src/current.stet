// Where the child is: the screen that's on show, and its puzzle if it has one.
import router
import ./my_puzzles
import ./progress
import ./puzzle { Puzzle }
import ./screen { Screen }

pub var screen = first_screen()
pub live puzzle: Puzzle? = if @screen is :puzzle(id) { my_puzzles.all.get(id) } else { none }

// The list also stands in for a puzzle that has gone.
pub live is_on_list = @screen is not :level(_) and @puzzle is none

// Another tab may just have opened its link, and that puzzle mustn't seem to be this link's.
fn first_screen() -> Screen {
  last = progress.last_screen()
  is_friends = last is :puzzle(id) and my_puzzles.all.get(id)?.is_maker == false
  if is_friends and not router.fragment().is_empty() { :puzzle_list } else { last }
}

// This is for navigation.stet, which also starts the new screen's shift.
pub fn switch_to(screen: Screen) {
  @screen = screen
  progress.save_last_screen(screen)
}
