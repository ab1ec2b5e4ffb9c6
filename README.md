# Robot Traffic Jam

A control room for children at a code club. Little robots fetch toys through narrow aisles, and claim
each square before they drive onto it. Sometimes a ring of them waits forever. The page draws that
ring, says who is waiting for whom, and lets the children fix the storeroom and test their fix.

It's written in Stet, and runs in the browser with no server. Stet's pages are experimental, and this
one has only been tried in Chromium.

    stet run --watch    # serves it, and needs Node 22.15 or later
    stet prove          # proves the claims
    stet test           # runs the tests, some of them in Chromium
    stet release        # writes the site to site/dist

## How to play

1. Press **Play**, or **One step**. All seven levels jam, in rings of two, four or eight robots.
2. Paint **one-way arrows** by tapping or dragging, clear some crates to make a **passing place**, or
   tell a robot to **back up**.
3. **Replay** the same orders, to see whether the fix works from the start.

Delivering every box earns one star, doing it with no help along the way earns two, and doing that
with few enough changes earns three. A fix can then be tried on **surprise orders**, which earn none.

The browser remembers each level's floor and stars. **How to play** lists the keys, and has a button
that clears everything for a new player.

## The rules that it keeps

These are proved for every floor and any number of robots.

- **Two robots never share a square or pass through each other.** In a step, a robot either moves to
  the neighboring square that it had claimed, or had no claim and stays put. It never ends a step
  where another began it. Changing the floor or telling a robot to back up moves nobody until the
  next step. For a change before the first step, that's checked on every call: a floor with the
  homes elsewhere would be refused, though no tool makes one. (traffic.stet, shift.stet)
- **The jams that are found are exactly the real rings, with every member.** In a ring, each robot is
  waiting for the square that the next is standing on. No step ever clears a ring, so "they would
  wait forever" is true. Drawing the rings and putting them into words is only tested. (rings.stet,
  shift.stet)
- **Every shelf can always be reached,** and so can every robot's home, from every open square, if no
  robot is in the way. An arrow along an aisle is refused exactly when it would break that. The
  refusal names a shelf or a home, and squares that really would be cut off from it. Turning that into
  a sentence is only tested, and so is telling whether an arrow points along an aisle.
  (storeroom.stet, routes.stet, reach.stet)
- **The same floor and the same orders always start in the same way,** however the floor came to be
  like that. Until the first step, the robots have the squares and the routes that Replay would give
  them, and nothing counts as help. That changes made then are accepted, and that Play and Replay
  go on alike from there, is only tested. (shift.stet)

"Reached" goes by the moves and the stopping places that floor.stet allows. It's proved that those
moves never go into a wall, crates or a shelf, or against an arrow. The rest of that file is only
tested.

## What's only tested

- Robots follow shortest routes, keep to the floor, obey the arrows, give way, back up and deliver.
- Left alone, a shift either finishes or shows a jam. 840 games with random meddling check that.
- Every level jams, and has a three-star fix that follows its hint, by Play and by Replay.
- Whatever is done before the first step, Play and One step show the same dotted lines, squares, jams
  and stars as Replay, on a newly opened level, after Rewind or a finish, and with surprise orders.
- Stars, saving, undo, and all that the page shows and does, by mouse, finger and keyboard.

## Choices that the brief left open

- An arrow is like a one-way street. A robot may turn onto it or off it, but can't enter or leave its
  square in the opposite direction, unless it has been told to back up.
- An arrow is also refused if a robot couldn't get home, or if it doesn't point at an aisle or a home.
- A passing place holds one robot, and is never a shortcut. Nor is a robot's home. A robot pulls in
  when it's beside a free passing place and another is coming along its route toward it.
- When robots want the same square, those that are already waiting go first, and otherwise they go in
  the order of the list.
- Play stops at each new jam. It can go on for as long as any robot outside the ring can move.
- Changing the floor after the first step counts as help, as backing up does. A robot then keeps its
  route, unless that's now forbidden or another is shorter.

## The code

It's all in site/src. Besides the files named above, robot, giving_way, backing_up, level and attempt
hold rules, and have no vars or views. game.stet has the page's state, and progress.stet what's saved.
To add a level, draw it in levels.stet, and add its rings and its fix to levels.tests.

The page uses Stet's look, icons, tabs, dialog, tooltips, shortcuts and extra/undo. It leaves out
toasts, since a refusal has to stay beside the squares that it explains for as long as a child needs
to read it. It leaves out extra/data_table, since the robots and the tries are short lists with
nothing to sort, filter or select.
