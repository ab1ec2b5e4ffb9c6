# Robot Traffic Jam

A control room for children at a code club. Little robots fetch toys through narrow aisles, and claim
each square before they drive onto it. Sometimes a ring of them waits forever. The page draws that
ring, says who is waiting for whom, and lets the children fix the storeroom and test their fix.

It's written in Stet, and runs in the browser with no server. Stet's pages are experimental, and this
one has only been tried in Chromium.

    stet run --watch    # serves it, and needs Node 22.15 or later
    stet prove          # proves the claims
    stet test           # runs the tests, some of them in Chromium
    stet test --scripts # also checks slides, racing tabs and a busy page, with Python 3.10 or later
    stet release        # writes the site to site/dist

## How to play

1. Press **Play**, or **One step**. All seven levels jam, in rings of two, four or eight robots.
   **Step back** shows how the ring formed.
2. Paint **one-way arrows** by tapping or dragging, clear some crates to make a **passing place**, or
   tell a robot to **back up**.
3. **Replay** the same orders, to see whether the fix works from the start.

Delivering every box earns one star, doing it with no help along the way earns two, and doing that
with few enough changes earns three. A fix can then be tried on **surprise orders**, which earn none.

The browser remembers each level's floor and stars. **How to play** lists the keys, and has a button
that clears those, and the puzzles, for a new player. If another tab changes the floor of the level
that's open, this tab starts its shift afresh on that floor, and forgets what it could undo.

With a tool that can be dragged, a press that never moves half a square's width from where it began is
a tap on the square where it began. Those tools are the arrows, and in the editor Wall, Aisle and
Crates. A drag changes only the squares that it passes over, a quick one leaves no gaps, and one Undo
takes back all of it. One that goes exactly through a corner changes neither square beside that corner.

A refusal's reason is shown above the board. If that's been scrolled or pinched out of view, the reason
lies over the edge of the screen instead. It moves nothing else on the page.

## Stepping back

**Step back**, or the B key, pauses and shows the step before, on a level or a puzzle. It isn't Undo:
the floor, the orders, the tries and the stars stay as they are. Looking back isn't help.

- **Going forward again** shows the same steps, with any help that was given in them, and ends in the
  same way. No result is listed twice. A step at which the child helped is shown as they left it,
  so a jam that they cleared there doesn't come back. A change to the floor stays on show at earlier
  steps, but the robots only act on it from the step at which it was made.
- **Changing the floor or backing up** at an earlier step forgets the later ones, and the shift goes on
  from there. A tool that's refused, or changes nothing, forgets nothing.
- **It's refused, with a reason,** at step 0, and wherever it would break one of the rules below:
  - At the step before, a robot was on a passing place that has since been rubbed out, or on its way
    to it, or had a route that goes against an arrow that has since been painted.
  - A try that had help goes back as far as step 1. From step 0, Play has to go as Replay does, with
    no help, so it couldn't also show the same steps again. Rewind goes there, and starts a new try.

## Making and sharing puzzles

**My puzzles** keeps up to twelve, finished or not. Each starts as solid wall or a copy of an
untouched level, and has two to eight robots, one to three orders for each, and a title of up to 30
characters.

- **Building.** An arrow that would take away a way to a shelf or a home is refused. A draft can be
  played once every robot has a home, every ordered toy has a shelf, every arrow points at an aisle
  or a home, and every shelf and home can be reached. Until then, the page says what to mend next.
- **Playing.** Changes made in play are the fix, and stay apart from the puzzle. A puzzle that
  doesn't jam untouched earns no stars. The maker's smallest fix that finishes with no help, on the
  puzzle's own orders, sets the number of changes for the third star, and the hint names one square
  of it. Editing the floor, robots or orders clears the changes, tries, stars and maker's fix, and
  the editor becomes the maker. Renaming clears nothing.
- **Undo** in the editor puts the puzzle back as it was before that edit, with its changes, stars,
  maker's fix and maker, in place of any that were made since. The title stays as it is, and the tries
  don't return. An edit that clears changes, stars or a fix says so on the screen, until they're back,
  a tool is chosen or the editor is left. Undo doesn't outlast a reload, leaving the puzzle, or another
  tab's edit of it.
- **The limit.** A puzzle's shift that's still running at **step 1,000** stops, and says that it took
  too long. That's neither a jam nor a fix. The levels have no limit.
- **Sharing.** Once a puzzle jams untouched and has a maker's fix, **Share** gives a link that holds
  all of it. Opening the link adds the puzzle, unfixed, or opens it with its work intact if it's in
  the list already. A link is refused, changing nothing, if the list is full, or if it's damaged or
  doesn't hold a playable, jamming puzzle with a fix that works. A child who decodes a link can read
  the maker's fix, and that's fine.
- **Trying a link again.** Links that are opened at the same moment each show their own puzzle. One
  that finds the list full, or loses the last place to another, says that it didn't open. So does one
  whose puzzle the browser can't save, though that can still be played. The link then waits in its
  tab, and **Try again**, in the message or in My puzzles, opens it. Never mind, New player or another
  link drops it. If a friend's puzzle was open last, a new tab whose link is refused shows My puzzles.
  While the message about a full list is up, the link opens by itself if another tab's save turns out
  to have its puzzle, or room for it. Once a puzzle has been deleted, it waits for Try again, so the
  child chooses which link gets the place.

## The rules that it keeps

These are proved for every floor and any number of robots. The proofs are about the rules, and not the
page around them. That each button uses the right rule, and that the page draws, words, lists and
saves the answer rightly, is only tested. A rule with any other gap says so.

- **Two robots never share a square or pass through each other.** In a step, a robot moves to the
  neighboring square that it had claimed, or stays put if it had no claim. It never ends a step where
  another began it. Changing the floor or telling a robot to back up moves nobody until the next
  step. (traffic.stet, shift.stet)
- **Robots keep to the floor and obey the arrows,** whatever is changed along the way. None is ever on
  a wall, crates, a shelf or another's home. None drives against an arrow unless it has been told to
  back up. Telling it again doesn't turn it round, and isn't refused, if it has claimed its next
  square. None pulls into a passing place unless the arrows let it come back out the same way.
  (shift.stet, conduct.stet)
- **The jams that are found are exactly the real rings, with every member.** In a ring, each robot is
  waiting for the square that the next is standing on. Without help, no step ever clears a ring, so
  "they would wait forever" is true. That holds even beside an empty passing place (see the choices
  below). (rings.stet, shift.stet)
- **Every member of a jam has a mark and a sentence.** Each waiting robot gets one arrow, toward the
  square that it wants, and only the members' arrows are marked as in a ring. A member's sentence names
  it, the next member and that one's square, for up to eight robots. How a square's name is spelled is
  only tested. (waits.stet, sentences.stet)
- **The robots never all stop without a jam to show,** unless every box is delivered. If a step would
  change nothing, each robot has finished, is in a ring or queuing behind one, or is standing aside
  for one that is. That they always come to a stop, and can't dodge in and out of passing places
  forever, is only tested. (shift.stet, standstill.stet)
- **Every shelf and every home can always be reached,** from every open square, if no robot is in the
  way. In play, an arrow is accepted exactly when it's on an aisle, points at an aisle or a home, and
  cuts nothing off. If it would, the refusal names a shelf or a home, and squares that really would be
  cut off from it. (storeroom.stet, routes.stet, reach.stet)
- **Reaching a shelf means standing on an aisle beside it,** and reaching a home means standing in it.
  A route goes between neighboring open squares. The only such moves that it can't make are against an
  arrow, into a passing place, and into a home that isn't its goal. (floor.stet, square.stet)
- **The search for a route finds a shortest one,** whenever the goal can be reached. Which it picks in
  a tie, when a robot searches, and that the robot takes that very route, is only tested. (routes.stet)
- **Boxes have to be earned.** A box is only picked up beside the shelf of the toy that was ordered,
  and only counts when it's put down at that robot's home. A shift is finished exactly when every box
  is delivered. (shift.stet, conduct.stet)
- **Stars have to be earned.** Backing up, or changing the floor after the first step, marks the rest
  of the shift as helped. Given how a try went, its stars are as "How to play" says above, or none on a
  puzzle that doesn't jam. Noting how it went, counting its changes, and giving just those stars to the
  level or the puzzle, is only tested. (shift.stet, attempt.stet)
- **The same floor and the same orders always start in the same way,** however the floor came to be
  like that. Until the first step, the robots have the squares and the routes that Replay would give
  them, and nothing counts as help. That changes made then are accepted, and that Play and Replay
  go on alike from there, is only tested. (shift.stet)
- **Stepping back and then forward again comes to the very same steps,** however far back it goes. The
  robots, their claims, boxes and routes are as they were left at each step. That includes any help,
  so a step that's shown again may clear a ring, or start a robot backing up. Each robot still moves
  only to the square that it had claimed, and obeys the arrows that are there now, unless it's backing
  up. In a try with no help, each step is exactly what a fresh one would be. That no result is listed
  twice is only tested. (timeline.stet)
- **Step back never changes the floor or the orders,** and neither counts as help nor wipes any out.
  It's refused exactly at step 0, at step 1 of a try that had help, and where a robot or its route at
  the step before would break the rules on the floor as it is now. The compiler checks that pressing it
  saves nothing. That it leaves the tries alone, and that its reason names the right robot and
  square, is only tested. (timeline.stet, misfit.stet, game.stet)
- **A press is a tap until it has moved half a square,** and only then has a path to paint. Each
  straight move of a drag is traced over just the squares that it crosses, and misses none that it gets
  a hundredth of the way into. Measuring the pointer, the order of those squares, and changing only
  them, is only tested. (stroke.stet)

A puzzle is played by the same code, so all of that holds for every puzzle that can be played. The
rules below are proved too. Those about the list are for one change at a time. What happens when two
tabs save at the same moment is only tested.

- **A draft can be played exactly when "Building" says so.** Otherwise, the fault that's found is a real
  one. The only tiles that are refused are the arrows that would cover a shelf or a home, or take away
  a way to one. Placing a tile changes no other square, except the one that a shelf or a home moves
  from. Turning a floor into text and back is only tested. (drafting.stet, design.stet)
- **A link reads back as exactly what was written in it:** the title, floor, orders and fix. Noticing
  damage by its checksum is only tested. (link.stet)
- **Whatever a link holds, a puzzle that it opens is playable, really jams and can be fixed.** The page
  plays it out of sight before opening it. Untouched, it comes to a real ring within 1,000 steps. Its
  fix changes only passing places and arrows, leaves no arrow pointing nowhere and nothing out of
  reach, and delivers every box within 1,000 steps with no help. The number to match is counted from
  that fix. That a good link is accepted, and that the tools can make its fix a square at a time, is
  only tested. (challenge.stet, trial.stet)
- **A link never overwrites a puzzle in the list.** It opens a puzzle with its own floor, orders and
  number to match, and a new one has no changes or stars. If it's refused, or the list has that puzzle
  already, the list stays just as it was. (library.stet)
- **Adding, changing or deleting one puzzle changes no other,** and there are never more than twelve.
  Putting back a puzzle that another tab's save missed replaces none, and never brings back one that
  the list has noted as deleted. (library.stet)
- **Playing a puzzle never changes its floor or orders,** loses no stars and never raises the number to
  match. Only its maker sets the fix, with a shift that finished with no help on the puzzle's own
  orders. Editing clears the changes, stars and fix, and renaming changes only the title. That a
  smaller fix is taken up, and that editing clears the tries, is only tested. (puzzle.stet)
- **Going back to an earlier version of a puzzle** brings its floor, robots, orders, changes, stars, fix
  and maker back together, and leaves the title. That Undo keeps every version, and picks the right
  one, is only tested. (puzzle.stet)

Finding a route is proved to end and never to crash. That the other rules always give an answer is
only tested. These aren't proved, but are checked on every call as the page runs:

- A floor has each robot's home, and the shelf for its order.
- A change before the first step leaves the homes where they are.
- An earlier step's floor has the same homes and shelves as the present one.
- A puzzle keeps to the limits on its title, robots and orders.

## What's only tested

- Every shift comes to a stop, before its first ring or after it. That's tried on every set of passing
  places and every single arrow that the levels allow, and in 1,300 games with random meddling, of
  which 460 are on made-up floors and puzzles with up to eight robots.
- A puzzle's shift stops at step 1,000. No puzzle is known that runs so long by itself, so the test
  keeps backing a robot up.
- The page shows each jam and all its members, and no others. It's compared with a plain model after
  every move of games that have rings of two, four and eight, up to three at once, and queues behind
  them. In Chromium, no member is hidden, and none in a diagram is cut off or under another. A ring
  of six is checked on one puzzle.
- A robot is only ever drawn between its last square and its present one, however fast the steps come,
  forward or back, so the robots' pictures keep apart too.
- Play stops at each new jam, whatever made it, and can't go on once nothing would change.
- When robots give way, who goes first, when they have room to back up, and where they back up to.
- That a passing place can be added, and that it or an arrow can be rubbed out.
- Every level jams, and has a three-star fix that follows its hint, by Play and by Replay. Level
  4's works in either order, at whatever steps its two changes are made.
- Whatever is done before the first step, Play and One step show the same dotted lines, squares, jams
  and stars as Replay, on a newly opened level, after Rewind or a finish, and with surprise orders.
- Links that are opened at the same moment show only their own puzzles, and the list loses none. A tab
  is left saying that its link didn't open only if the list ends up full without its puzzle. That's
  tried with five tabs whose saves cross in drawn orders, and with up to seven real tabs in Chromium.
  It relies on ids that are drawn at random, which two tabs share about once in a billion races.
- A refusal is wholly on the screen and moves nothing, on seven sizes of screen and after a pinch.
- A drag's path is followed even when the page is too busy to hear each move. Browsers only give those
  moves to a page on HTTPS or localhost, so on plain HTTP a slow device may cut a drag's corners.
- Saving, in one tab or two, undo, and all else that the page shows and does, by mouse, finger and
  keyboard.

## Choices that the brief left open

- An arrow is like a one-way street. A robot may turn onto it or off it, but can't enter or leave its
  square in the opposite direction, even to pull in, unless it has been told to back up.
- An arrow is also refused if a robot couldn't get home, or if it doesn't point at an aisle or a home.
- A passing place holds one robot, and no route is planned through one, or through a robot's home. A
  robot pulls in when it's beside a free passing place and another is coming along its route toward
  it, unless it's waiting behind a robot that's waiting too. It then plans afresh, so it may leave by
  another side.
- Backing up starts Play. A robot that's backing up already just carries on if it's told again, unless
  it's stuck behind one that's waiting. Then it looks for another way.
- A tap with **Back up** is for the robot that's on the square or has claimed it. During play, one
  that's sliding off the square comes first.
- When robots want the same square, those that are already waiting go first, and otherwise they go in
  the order of the list.
- Play stops at each new jam. It can go on for as long as any robot outside the ring can move.
- Changing the floor after the first step counts as help, as backing up does. A robot then keeps its
  route, unless that's now forbidden or another is shorter.
- A robot in a ring stays there, even beside an empty passing place, so that a jam never clears by
  itself. Any change to the floor, or any backing up, gives the robots a fresh turn.
- Tries and Undo don't outlast a reload or a change of level.
- Replay can be pressed before the first step, and then does what Play does. The owner has confirmed
  this.
- Stars that were saved by earlier versions stay.
- Where a floor has no crates or passing places, the page doesn't offer a passing place. If that was
  the tool in hand, the right arrow stands in for it.

For puzzles, where the owner has confirmed that they all stand:

- Two puzzles are the same if they have the same floor, orders and number of changes to match,
  whatever their titles. So a link with a better fix adds a second puzzle, and leaves the first alone.
- A friend who beats the maker's number earns three stars, and the number stays. They can pass the
  link on.
- In the editor, an arrow can go on any square but a shelf or a home. One that points at a wall is
  accepted, and is then something to mend.
- Choosing fewer robots leaves their homes on the floor, where they still have to be in reach.
- A puzzle with only one shelf has no surprise orders, since there's nothing else to order.
- A title's characters are Unicode code points. The field needs room for two to take an emoji.
- The address is cleared once a link has been read, so that a reload doesn't open it again. A link
  that's waiting stays in the address, so that a reload tries it again.
- The puzzles are saved together, apart from the levels, and each change is made to the newest save.
  A browser has no lock on that, so if two tabs save within a few milliseconds, one change may be
  lost. A new puzzle isn't, since the tab that added it puts it back, if that's still open and there's
  room. For that, the list keeps the ids of deleted puzzles. A save that's been damaged by hand is set
  aside whole, and the list starts empty.

## The code

It's all in site/src. Besides the files named above, robot, turns, giving_way, backing_up and level
hold rules, and have no vars or views. Nothing in reach, conduct or standstill runs: they're only for
the proofs. game.stet has the page's state, and workshop.stet the editor's. progress.stet saves the
levels' floors and stars, and my_puzzles.stet the puzzles.
To add a level, draw it in levels.stet, and add its rings and its fix to levels.tests.

The page uses Stet's look, icons, tabs, dialog, tooltips, shortcuts and extra/undo. Step back doesn't
use extra/undo, since it has to check the step before against the floor, and its claims are about all
the steps that are kept. The page leaves out toasts, since a refusal has to stay beside the squares
that it explains for as long as a child needs to read it, and the message about cleared
stars has to go as soon as Undo has brought them back. It leaves out extra/data_table, since the
robots, the tries and the puzzles are short lists with nothing to sort, filter or select.
