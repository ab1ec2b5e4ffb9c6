// Robot Traffic Jam: a control room for little robots that get stuck waiting for each other.
import widgets/tabs
import widgets/tooltips
import ./board { Board }
import ./controls { Controls }
import ./crew { Crew }
import ./game
import ./help { HelpButton, HelpDialog }
import ./levels
import ./notebook { Notebook }
import ./progress
import ./report { Report }
import ./robot_picture { RobotPicture }
import ./stars { StarRow }
import ./tools { Toolbar }

view Page() {
  <div class="control-room light" on.keydown={help.press_shortcut(event)}>
    <header class="top">
      <h1>
        <svg viewBox="-50 -50 100 100" aria-hidden="true"><RobotPicture number={0}/></svg>
        "Robot Traffic Jam"
      </h1>
      <HelpButton class="help-button"/>
      <LevelTabs/>
    </header>
    <main>
      <tabs.Panel id="levels" class="level">
        <section class="storeroom" aria-label="Storeroom">
          <Toolbar/>
          <Board/>
          <Controls/>
        </section>
        <div class="panels">
          <Report/>
          <Crew/>
          <Notebook/>
        </div>
      </tabs.Panel>
    </main>
    <HelpDialog/>
    <tooltips.Tooltips/>
  </div>
}

view LevelTabs() {
  <tabs.Tabs
    id="levels"
    aria-label="Levels"
    items={List.filled_by(levels.all.size, number => number)}
    selected={game.level_number}
    on.select={game.open_level(value)}
  >
    view label(number) {
      <span class="sr-only">"Level "</span>"{number + 1} "
      <StarRow earned={progress.stars(levels.all[number])}/>
    }
  </tabs.Tabs>
}
