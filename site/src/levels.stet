// The levels, in the order in which they're played. sketch.stet says how to read a sketch.
import ./level { Level }

pub const all: List<Level> = [
  nose_to_nose,
  long_way_round,
  crossroads,
  dead_end,
  follow_the_leader,
  merry_go_round,
  rush_hour,
]

const nose_to_nose = Level {
  id: "nose_to_nose",
  title: "Nose to nose",
  story: "Pip and Bolt each need a toy from the far end of one narrow aisle. What could go wrong?",
  hint: "Choose Passing place, and tap any of the crates. Then press Replay, and one robot will wait there for the other.",
  sketch: """
    #1#######2#
    #.#xxxxx#.#
    D.........T
    #.#xxxxx###
    R.#########
    #.......B##
    ##J#G#S####
    """,
  orders: [[:teddy], [:ball]],
  par: 1,
}

const long_way_round = Level {
  id: "long_way_round",
  title: "The long way round",
  story: "There are two aisles here, but both robots always pick the shorter one.",
  hint: "Paint an arrow in the middle of each long aisle, so that one goes left and the other goes right.",
  sketch: """
    #1#######2#
    D.#######.R
    #.........#
    #.#JGSP##.#
    #.........#
    #.#######.#
    #B#######T#
    """,
  orders: [[:teddy, :rocket], [:ball, :duck]],
  par: 2,
}

const crossroads = Level {
  id: "crossroads",
  title: "Crossroads",
  story: "These lanes are one-way already, so nobody can meet nose to nose. Can they still get stuck?",
  hint: "This ring needs all four robots. Turn one arrow round, and send one of them by the back way.",
  sketch: """
    ###1.....##
    ####v^T#.##
    ####v^##.##
    B.<<..<<.2#
    4.>>..>>.D#
    #.#Rv^#####
    #......3###
    """,
  orders: [[:rocket], [:ball], [:teddy], [:duck]],
  par: 1,
}

const dead_end = Level {
  id: "dead_end",
  title: "Dead end",
  story: "Two robots want a teddy, and the only way out from that shelf is the way in.",
  hint: "An arrow can't help in a dead end, but a passing place can. Put one on G3, and paint an arrow that points left on C6.",
  sketch: """
    #####T#####
    ####x.x####
    ####x.x####
    1.........2
    3.#JGSP##.#
    B.........R
    #######D###
    """,
  orders: [[:teddy, :duck], [:teddy, :ball], [:rocket]],
  par: 2,
}

const follow_the_leader = Level {
  id: "follow_the_leader",
  title: "Follow the leader",
  story: "Two robots go one way, and two come the other. A passing place only has room for one.",
  hint: "Spread three passing places along the aisle, with one right in the middle.",
  sketch: """
    #B#######T#
    #.#######.#
    #.1#xxx#2.#
    3.........4
    #.#xxxxx#.#
    #.#######.#
    #D#######R#
    """,
  orders: [[:teddy], [:ball], [:rocket], [:duck]],
  par: 3,
}

const merry_go_round = Level {
  id: "merry_go_round",
  title: "Merry-go-round",
  story: "The roundabout has eight squares, and here come eight robots.",
  hint: "A roundabout only jams when it's full. Turn round the arrow on D5, and two robots will come late.",
  sketch: """
    ###1.......
    ###5v^R62#.
    ###B>>v<.#.
    ...<^#v>...
    .#.>^<<D###
    .#48Tv^7###
    .......3###
    """,
  orders: [[:duck], [:teddy], [:ball], [:rocket], [:duck], [:teddy], [:ball], [:rocket]],
  par: 1,
}

const rush_hour = Level {
  id: "rush_hour",
  title: "Rush hour",
  story: "Six robots have twelve boxes to fetch. Use everything that you've learned!",
  hint: "Try arrows that point right on F2 and C6, and left on D4. Then find the spot for a passing place.",
  sketch: """
    ##B#J#G#T##
    1.........2
    #.x#x.x#x.#
    3.........4
    #.x#x.x#x.#
    5.........6
    ##R#P#S#D##
    """,
  orders: [
    [:teddy, :rocket],
    [:ball, :duck],
    [:guitar, :dinosaur],
    [:jigsaw, :paint],
    [:duck, :teddy],
    [:rocket, :ball],
  ],
  par: 4,
}
