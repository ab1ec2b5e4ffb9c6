// What the browser remembers between visits: each level's stars and floor, and what was open.
import json { Json }
import storage
import ./attempt { Stars }
import ./level { Level }
import ./screen { Screen }
import ./sketch
import ./storeroom { Storeroom }

// Levels are known here by their ids, so that they can be put in another order.
data Progress {
  open_level: Text = "",
  stars: Map<Text, Stars> = Map(),
  sketches: Map<Text, Text> = Map(),
}

Progress is Json

live saved = storage.slot("robot-traffic-jam", Progress {})

pub fn last_screen() -> Screen { Screen.with_id(@saved.value.open_level) else :level(0) }

pub fn stars(level: Level) -> Stars { @saved.value.stars.get(level.id) else 0 }

pub fn storeroom(level: Level) -> Storeroom {
  level.restore(@saved.value.sketches.get(level.id) else "") else level.storeroom()
}

pub fn save_last_screen(screen: Screen) { @saved.change(it => it.open_level = screen.id()) }

pub fn save_stars(level: Level, earned: Stars) {
  @saved.change(it => it.stars[level.id] = max(earned, it.stars.get(level.id) else 0))
}

pub fn save_storeroom(level: Level, built: Storeroom) {
  @saved.change(it => it.sketches[level.id] = sketch.write(built.floor))
}

pub fn forget_all() { @saved.set(Progress {}) }
