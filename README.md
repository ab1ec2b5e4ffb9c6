# Robot Traffic Jam

A control room for children at a code club. Little robots fetch toys through narrow aisles, and claim
each square before they drive onto it. Sometimes a ring of them waits forever. The page draws that
ring, says who is waiting for whom, and lets the children fix the storeroom and test their fix.

It's written in Stet, and runs in the browser with no server. Stet's pages are experimental, and this
one has only been tried in Chromium.

    stet run --watch    # serves it, and needs Node 22.15 or later
    stet prove          # proves the claims
    stet test           # runs the tests, some of them in Chromium
    stet test --scripts # also checks the robots' slides, and needs Python 3.10 or later
    stet release        # writes the site to site/dist

## How to play

1. Press **Play**, or **One step**. All seven levels jam, in rings of two, four or eight robots.
   **Step back** shows how the ring formed.
2. Paint **one-way arrows** by tapping or dragging, clear some crates to make a **passing place**, or
   tell a robot to **back up**.
3. **Replay** the same orders, to see whether the fix works from the start.

Delivering every box earns one star, doing it with no help along the way earns two, and doing that
with few enough changes earns three. A fix can then be tried on **surprise orders**, which earn none.

The browser remembers each level's floor and stars. **How to play** lists the keys, and has a button
that clears those, and the puzzles, for a new player. If another tab changes the floor of the level
that's open, this tab starts its shift afresh on that floor, and forgets what it could undo.

## Stepping back

**Step back**, or the B key, pauses and shows the step before, on a level or a puzzle. It isn't Undo:
the floor, the orders, the tries and the stars stay as they are. Looking back isn't help.

- **Going forward again** shows the same steps, with any help that was given in them, and ends in the
  same way. No result is listed twice. A step at which the child helped is shown as they left it,
  so a jam that they cleared there doesn't come back. A change to the floor stays on show at earlier
  steps, but the robots only act on it from the step at which it was made.
- **Changing the floor or backing up** at an earlier step forgets the later ones, and the shift goes on
  from there. A tool that's refused, or changes nothing, forgets nothing.
- **It's refused, with a reason,** at step 0, and wherever it would break one of the rules below:
  - At the step before, a robot was on a passing place that has since been rubbed out, or on its way
    to it, or had a route that goes against an arrow that has since been painted.
  - A try that had help goes back as far as step 1. From step 0, Play has to go as Replay does, with
    no help, so it couldn't also show the same steps again. Rewind goes there, and starts a new try.

## Making and sharing puzzles

**My puzzles** keeps up to twelve, finished or not. Each starts as solid wall or a copy of an
untouched level, and has two to eight robots, one to three orders for each, and a title of up to 30
characters.

- **Building.** An arrow that would take away a way to a shelf or a home is refused. A draft can be
  played once every robot has a home, every ordered toy has a shelf, every arrow points at an aisle
  or a home, and every shelf and home can be reached. Until then, the page says what to mend next.
- **Playing.** Changes made in play are the fix, and stay apart from the puzzle. A puzzle that
  doesn't jam untouched earns no stars. The maker's smallest fix that finishes with no help, on the
  puzzle's own orders, sets the number of changes for the third star, and the hint names one square
  of it. Editing the floor, robots or orders clears the changes, tries, stars and maker's fix, and
  the editor becomes the maker. Renaming clears nothing.
- **The limit.** A puzzle's shift that's still running at **step 1,000** stops, and says that it took
  too long. That's neither a jam nor a fix. The levels have no limit.
- **Sharing.** Once a puzzle jams untouched and has a maker's fix, **Share** gives a link that holds
  all of it. Opening the link adds the puzzle, unfixed, or opens it with its work intact if it's in
  the list already. A link is refused, changing nothing, if the list is full, or if it's damaged or
  doesn't hold a playable, jamming puzzle with a fix that works. A child who decodes a link can read
  the maker's fix, and that's fine.

## The rules that it keeps

These are proved for every floor and any number of robots. Each says where its proof stops.

- **Two robots never share a square or pass through each other.** In a step, a robot either moves to
  the neighboring square that it had claimed, or had no claim and stays put. It never ends a step
  where another began it. Changing the floor or telling a robot to back up moves nobody until the
  next step. For a change before the first step, that's checked on every call: a floor with the
  homes elsewhere would be refused, though no tool makes one. That their pictures keep apart too is
  only tested. (traffic.stet, shift.stet)
- **Robots keep to the floor and obey the arrows,** whatever is changed along the way. None is ever on
  a wall, crates, a shelf or another's home. None drives against an arrow unless it's backing up, and
  it only starts that when it's told to. One that's backing up, and has claimed its next square, isn't
  refused or turned round if it's told again. None pulls into a passing place unless the arrows let
  it come back out the same way. (shift.stet, conduct.stet)
- **The jams that are found are exactly the real rings, with every member.** In a ring, each robot is
  waiting for the square that the next is standing on. No step ever clears a ring, so "they would
  wait forever" is true. That's because its members miss their turns, even beside an empty passing
  place (see the choices below). (rings.stet, shift.stet)
- **Every member of a jam has a mark and a sentence.** The board is given one arrow for each waiting
  robot, from its square toward the one that it wants, and exactly the members' are marked as in a
  ring. A member's sentence names it, the next member and that one's square, for up to eight robots,
  which is as many as have names. That the views draw all this is only tested, and so are the
  squares' names, the ring's diagram and the other sentences. (waits.stet, sentences.stet)
- **The robots never all stop without a jam to show,** unless every box is delivered. If a step would
  change nothing, each robot has finished, is in a ring or queuing behind one, or is standing aside
  for one that is. That a shift always comes to such a stop, and that robots can't dodge in and out
  of passing places forever, is only tested. (shift.stet, standstill.stet)
- **Every shelf can always be reached,** and so can every robot's home, from every open square, if no
  robot is in the way. An arrow is accepted exactly when it's on an aisle, points at an aisle or a
  home, and keeps that true. If it would cut something off, the refusal names a shelf or a home, and
  squares that really would be cut off from it. Turning that into a sentence is only tested.
  (storeroom.stet, routes.stet, reach.stet)
- **Reaching a shelf means standing on an aisle beside it,** and reaching a home means standing in it.
  A route may make every move between neighboring open squares, except against an arrow, into a
  passing place or into a home that isn't its goal, and no other move. (floor.stet, square.stet)
- **The route that's found is a shortest one,** and one is always found if the goal can be reached.
  Which is picked in a tie, and when a robot looks for a new one, is only tested. (routes.stet)
- **Boxes and stars have to be earned.** A box is only picked up beside the shelf of the toy that was
  ordered, and only counts when it's put down at that robot's home. A shift is finished exactly when
  all of them are. Backing up, or changing the floor after the first step, marks the rest of it as
  helped. A try's stars are as "How to play" says above, or none on a puzzle that doesn't jam.
  Recording a try from its shift, and counting its changes, is only tested. (shift.stet, conduct.stet,
  attempt.stet)
- **The same floor and the same orders always start in the same way,** however the floor came to be
  like that. Until the first step, the robots have the squares and the routes that Replay would give
  them, and nothing counts as help. That changes made then are accepted, and that Play and Replay
  go on alike from there, is only tested. (shift.stet)
- **Stepping back and then forward again comes to the very same steps,** however far back it goes.
  The robots, their claims, boxes and routes are as they were left at each step. A step that's shown
  again moves each robot only to the square that it had claimed, and obeys the arrows that are on the
  floor now. In a try with no help, it's exactly what a fresh step would give. Otherwise it includes
  any help that was given at that step, which may clear a ring or start a robot backing up. That the
  page draws these steps, and lists no result twice, is only tested. (timeline.stet)
- **Step back never changes the floor or the orders,** and neither counts as help nor wipes any out.
  It's refused exactly at step 0, at step 1 of a try that had help, and where a robot or its route at
  the step before would break the rules on the floor as it is now. The compiler checks that pressing
  it uses no storage. That it leaves the tries alone, and that its reason names the right robot and
  square, is only tested. (timeline.stet, misfit.stet, game.stet)

A puzzle is played by the same code, so all of that holds for every puzzle that can be played. These
are proved too.

- **A draft's floor is playable exactly when "Building" says so,** and the fault that's found in any
  other is true of it. A tile is refused only if it's an arrow that would cover a shelf or a home, or
  take away a way to one, and every such arrow is. Placing a tile changes no other square, except the
  one that a shelf or a home moves from. The sentences and marks, and turning a floor into text and
  back, are only tested. (drafting.stet, design.stet)
- **A link reads back as exactly what was written in it:** the title, floor, orders and fix. Putting it
  in the address, and noticing damage by its checksum, is only tested. (link.stet)
- **Whatever a link holds, a puzzle that it opens is playable, really jams and can be fixed.** The page
  plays it out of sight before opening it. Untouched, it comes to a real ring within 1,000 steps. Its
  fix differs only in passing places and in arrows that lead somewhere, keeps everything in reach, and
  delivers every box within 1,000 steps with no help. The number to match is counted from that fix,
  and a link has no other. That a good link is accepted, and that the tools can make its fix a square
  at a time, is only tested. (challenge.stet, trial.stet)
- **A link never overwrites anything.** It opens a puzzle with its own floor, orders and number, and a
  new one has no changes or stars. If it's refused, or the list has that puzzle already, the list
  stays just as it was. (library.stet)
- **Adding, changing or deleting one puzzle changes no other,** and there are never more than twelve.
  That the page picks the right one, and leaves the levels alone, is only tested. (library.stet)
- **Playing a puzzle never changes its floor or orders,** loses no stars and never raises the number to
  match. Only its maker sets the fix, with a shift that finished with no help on the puzzle's own
  orders. Editing clears the changes, stars and fix, and renaming changes only the title. That a
  smaller fix is taken up, and that editing clears the tries, is only tested. (puzzle.stet)

These proofs are about calls that return. Finding a route is proved to end and never to panic, but
for the rest that's only tested. That a floor has each robot's home, and the shelf for its order, is
checked as the page runs. So are a puzzle's limits on its title, robots and orders, whenever one is
made or read, and that an earlier step's floor has the same homes and shelves as the present one.

## What's only tested

- Every shift comes to a stop, before its first ring or after it. That's tried on every set of passing
  places and every single arrow that the levels allow, and in 1,300 games with random meddling, of
  which 460 are on made-up floors and puzzles with up to eight robots.
- A puzzle's shift stops at step 1,000. No puzzle is known that runs so long by itself, so the test
  keeps backing a robot up.
- The page shows each jam and all its members, and no others. It's compared with a plain model after
  every move of games that have rings of two, four and eight, up to three at once, and queues behind
  them. In Chromium, no member is hidden, and none in a diagram is cut off or under another. A ring
  of six is checked on one puzzle.
- A robot is only ever drawn between its last square and its present one, however fast the steps come,
  forward or back.
- Play stops at each new jam, whatever made it, and can't go on once nothing would change.
- When robots give way, who goes first, when they have room to back up, and where they back up to.
- That a passing place can be added, and that it or an arrow can be rubbed out.
- Every level jams, and has a three-star fix that follows its hint, by Play and by Replay. Level
  4's works in either order, at whatever steps its two changes are made.
- Whatever is done before the first step, Play and One step show the same dotted lines, squares, jams
  and stars as Replay, on a newly opened level, after Rewind or a finish, and with surprise orders.
- Saving, in one tab or two, undo, and all else that the page shows and does, by mouse, finger and
  keyboard.

## Choices that the brief left open

- An arrow is like a one-way street. A robot may turn onto it or off it, but can't enter or leave its
  square in the opposite direction, even to pull in, unless it has been told to back up.
- An arrow is also refused if a robot couldn't get home, or if it doesn't point at an aisle or a home.
- A passing place holds one robot, and no route is planned through one, or through a robot's home. A
  robot pulls in when it's beside a free passing place and another is coming along its route toward
  it, unless it's waiting behind a robot that's waiting too. It then plans afresh, so it may leave by
  another side.
- Backing up starts Play. A robot that's backing up already just carries on if it's told again, unless
  it's stuck behind one that's waiting. Then it looks for another way.
- A tap with **Back up** is for the robot that's on the square or has claimed it. During play, one
  that's sliding off the square comes first.
- When robots want the same square, those that are already waiting go first, and otherwise they go in
  the order of the list.
- Play stops at each new jam. It can go on for as long as any robot outside the ring can move.
- Changing the floor after the first step counts as help, as backing up does. A robot then keeps its
  route, unless that's now forbidden or another is shorter.
- A robot in a ring stays there, even beside an empty passing place, so that a jam never clears by
  itself. Any change to the floor, or any backing up, gives the robots a fresh turn.
- Tries and Undo don't outlast a reload or a change of level.
- Replay can be pressed before the first step, and then does what Play does. The owner has confirmed
  this.
- Stars that were saved by earlier versions stay.
- Where a floor has no crates or passing places, the page doesn't offer a passing place. If that was
  the tool in hand, the right arrow stands in for it.

For puzzles, where the owner has confirmed that they all stand:

- Two puzzles are the same if they have the same floor, orders and number of changes to match,
  whatever their titles. So a link with a better fix adds a second puzzle, and leaves the first alone.
- A friend who beats the maker's number earns three stars, and the number stays. They can pass the
  link on.
- In the editor, an arrow can go on any square but a shelf or a home. One that points at a wall is
  accepted, and is then something to mend.
- Undo in the editor is an edit too, so it doesn't bring back the stars or the maker's fix.
- Choosing fewer robots leaves their homes on the floor, where they still have to be in reach.
- A puzzle with only one shelf has no surprise orders, since there's nothing else to order.
- A title's characters are Unicode code points. The field needs room for two to take an emoji.
- The address is cleared once a link has been read, so that a reload doesn't open it again.
- The puzzles are saved together, apart from the levels, and each change is made to the newest save.
  A browser has no lock on that, so if two tabs save within a few milliseconds, one change may be
  lost. A save that's been damaged by hand is set aside whole, and the list starts empty.

## The code

It's all in site/src. Besides the files named above, robot, turns, giving_way, backing_up and level
hold rules, and have no vars or views. Nothing in reach, conduct or standstill runs: they're only for
the proofs. game.stet has the page's state, and workshop.stet the editor's. progress.stet saves the
levels' floors and stars, and my_puzzles.stet the puzzles.
To add a level, draw it in levels.stet, and add its rings and its fix to levels.tests.

The page uses Stet's look, icons, tabs, dialog, tooltips, shortcuts and extra/undo. Step back doesn't
use extra/undo, since it has to check the step before against the floor, and its claims are about all
the steps that are kept. The page leaves out toasts, since a refusal has to stay beside the squares
that it explains for as long as a child needs to read it. It leaves out extra/data_table, since the
robots, the tries and the puzzles are short lists with nothing to sort, filter or select.
