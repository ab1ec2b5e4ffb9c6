// Robot Traffic Jam: a control room for little robots that get stuck waiting for each other.
import widgets/tabs
import widgets/tooltips
import ./board { Board }
import ./controls { Controls }
import ./crew { Crew }
import ./current
import ./editor { Editor }
import ./help { HelpButton, HelpDialog }
import ./incoming_link { LinkMessage }
import ./levels
import ./navigation
import ./notebook { Notebook }
import ./progress
import ./puzzle_bar { PuzzleBar }
import ./puzzle_list { PuzzleList }
import ./report { Report }
import ./robot_picture { RobotPicture }
import ./screen { Screen }
import ./stars { StarRow }
import ./tools { Toolbar }

view Page() {
  <div class="control-room light" on.keydown={help.press_shortcut(event)}>
    <header class="top">
      <h1>
        <svg viewBox="-50 -50 100 100" aria-hidden="true"><RobotPicture number={0}/></svg>
        "Robot Traffic Jam"
      </h1>
      <HelpButton class="help-button"/>
      <LevelTabs/>
    </header>
    <main>
      <tabs.Panel id="levels" class="level">
        if current.is_on_list {
          <PuzzleList/>
        } else if navigation.is_editing and current.puzzle is some(puzzle) {
          <Editor puzzle={puzzle}/>
        } else {
          <ControlRoom/>
        }
      </tabs.Panel>
    </main>
    <HelpDialog/>
    <LinkMessage/>
    <tooltips.Tooltips/>
  </div>
}

view ControlRoom() {
  <section class="storeroom" aria-label="Storeroom">
    <Toolbar/>
    <Board/>
    <Controls/>
  </section>
  <div class="panels">
    if current.puzzle is some(puzzle) { <PuzzleBar puzzle={puzzle}/> }
    <Report/>
    <Crew/>
    <Notebook/>
  </div>
}

view LevelTabs() {
  <tabs.Tabs
    id="levels"
    aria-label="Levels"
    items={List.filled_by(levels.all.size, number => Screen.level(number)) + [Screen.puzzle_list]}
    selected={if current.screen is :puzzle(_) { Screen.puzzle_list } else { current.screen }}
    on.select={navigation.go_to(value)}
  >
    view label(screen) {
      if screen is :level(number) {
        <span class="sr-only">"Level "</span>"{number + 1} "
        <StarRow earned={progress.stars(levels.all[number])}/>
      } else {
        // This tab stays selected while a puzzle is open, so a click on it then selects nothing.
        <span class="my-puzzles" role="presentation" on.click={navigation.go_to(:puzzle_list)}>
          "My puzzles"
        </span>
      }
    }
  </tabs.Tabs>
}
