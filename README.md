# Robot Traffic Jam

This is a control room for children at a code club. Little robots fetch toys through narrow aisles,
and claim each square before they drive onto it. Sometimes a ring of them waits forever. The page
draws that ring, says who is waiting for whom, and lets the children fix the storeroom and test
their fix. They can also build puzzles of their own, and send them to friends as links.

## Running it

The page is written in Stet, and runs in the browser with no server. Stet's pages are experimental,
and this one has only been tried in Chromium. Run these commands in this folder.

    stet run --watch     # serves the page, and needs Node 22.15 or later
    stet prove           # proves the claims
    stet test            # runs the tests, some of them in Chromium
    stet test --scripts  # also runs the scripts in test/, with Python 3.10 or later
    stet release         # writes the site to site/dist

For a club, put the files from site/dist at the top of a web site.

## A first game

1. Run `stet run --watch`, and open http://127.0.0.1:8080. A new player starts on level 1.
2. Press **Play**. The robots jam at step 7, and the page says "Pip is waiting for Bolt to leave
   G3."
3. Press **Rewind**.
4. Choose **Passing place**, and click the crates on F2. Columns have letters, and rows have
   numbers.
5. Press **Play** again. Pip pulls in to let Bolt by, and every box is delivered. Your tries now end
   with "Done in 43 steps", and level 1 has three stars.

The **How to play** button explains the robots to a child, and lists the keys.

## What is proved and what is only tested

The brief's main promises are proved for every floor and any number of robots. Robots never collide,
the jams that are found are exactly the real rings, and no arrow can put a shelf out of reach.
Levels and puzzles are played by the same code, so the proofs cover both.

The proofs are about the rules, and not the page around them. It's only tested that each button uses
the right rule, and that the page draws, words, lists and saves the answer rightly, by mouse, finger
and keyboard. Finding a route is proved to end and never to crash, but it's only tested that the
other rules always give an answer.

Each subject below lists its proved rules, with the files that claim them, and then those that are
only tested. Four more conditions are checked on every call as the page runs. A floor has each
robot's home and the shelf for its order. A change before the first step leaves the homes where they
are. An earlier step's floor has the same homes and shelves as the present one. A puzzle keeps to
the limits on its title, robots and orders.

## How the robots move

A *shift* is one run through the robots' orders, by Play or by One step. These rules are proved:

- Two robots never share a square or pass through each other. In a step, a robot moves to the
  neighboring square that it had claimed, or stays put if it had no claim, and it never ends where
  another began. Changing the floor or backing up moves nobody until the next step. (traffic, shift)
- No robot is ever on a wall, crates, a shelf or another's home. (shift, conduct)
- An arrow is like a one-way street. A robot may turn onto it or off it, but can't enter or leave
  its square in the opposite direction unless it has been told to back up. It only pulls into a
  passing place if the arrows let it come back out the same way. (floor, shift, conduct)
- A route may go between any neighboring open squares, but not against an arrow, into a passing
  place or into a home that isn't its goal. It ends on an aisle beside a shelf, or inside a home.
  The search finds a shortest one whenever the goal can be reached. (floor, square, routes)
- A box is only picked up beside the shelf of the toy that was ordered, and only counts when it's
  put down at that robot's home. A shift is finished exactly when every box is delivered. (shift,
  conduct)

These are only tested:

- A robot takes the route that the search finds. When the floor changes, it keeps its route unless
  that's now forbidden or another is shorter.
- When robots want the same square, those that are already waiting go first. Otherwise they go in
  the order of the list.
- A robot pulls into a free passing place beside it when another is coming along its route toward
  it, unless it's waiting behind a robot that's waiting too. It then plans afresh, so it may leave
  by another side.
- A robot is only ever drawn between its last square and its present one, however fast the steps
  come.

## Jams

These rules are proved:

- The jams that are found are exactly the real rings, with every member. In a ring, each robot is
  waiting for the square that the next is standing on. (rings)
- Without help, no step ever clears a ring, even beside an empty passing place. So it's true that
  its robots "would wait forever". (shift)
- Each waiting robot gets one mark, which points at the square that it wants, and only the members'
  marks are flagged as in a ring. A member's sentence names it, the next member and that one's
  square, for up to eight robots. The spelling of a square's name is only tested. (waits, sentences)
- If a step would change nothing, every box is delivered or there's a jam to show. Each robot has
  then finished, is in a ring or queuing behind one, or is standing aside for one that is. (shift,
  standstill)

These are only tested:

- The page shows each jam and all its members, and no others. It's compared with a plain model after
  every move of games that have up to three rings at once.
- Play stops at each new jam. It can go on for as long as any robot outside the ring can move.
- Any change to the floor, or any backing up, gives the robots in a ring a fresh turn.
- Robots can't dodge in and out of passing places forever, so every shift comes to a stop. That's
  tried on every set of passing places and every single arrow that the levels allow, and in 1,300
  games with random meddling.

## The tools

A child can paint one-way arrows, clear crates to make a passing place, rub either out, or tell a
robot to back up. These rules are proved:

- Every shelf and home can always be reached from every open square, if no robot is in the way. In
  play, an arrow is accepted exactly when it's on an aisle, points at an aisle or a home, and cuts
  nothing off. If it would, the refusal names a shelf or a home, and squares that really would be
  cut off from it. (storeroom, routes, reach)
- A robot that's backing up and has claimed its next square just carries on if it's told again.
  (shift)
- With a tool that can be dragged, a press is a tap until it has moved half a square's width from
  where it began. Each straight move of a drag is traced over just the squares that it crosses, and
  misses none that it gets a hundredth of the way into. (stroke)

These are only tested:

- The tools that can be dragged are the arrows, and the editor's Wall, Aisle and Crates. A tap is
  for the square where it began. A drag changes only the squares that were traced, and one Undo
  takes back all of it. One that goes exactly through a corner changes neither square beside that
  corner.
- A drag is followed even when the page is too busy to hear each move. Browsers only give those
  moves to a page on HTTPS or localhost, so on plain HTTP a slow device may cut a drag's corners.
- A floor with no crates or passing places doesn't offer a passing place. If that was the tool in
  hand, the right arrow stands in for it.
- A tap with Back up is for the robot that's on the square or has claimed it. During play, one
  that's sliding off the square comes first.
- Backing up starts Play, and is refused if there's no room. Telling a robot again only makes it
  look for another way if it's stuck behind one that's waiting.
- A refusal's reason is shown above the board, and moves nothing on the page. If that spot has been
  scrolled or pinched out of view, the reason lies over the edge of the screen, and may cover a
  button.

## Tries and stars

These rules are proved:

- Backing up, or changing the floor after the first step, counts as help for the rest of the shift.
  (shift)
- Delivering every box earns one star, doing it with no help earns two, and doing that with few
  enough changes earns three. Surprise orders earn none, and nor does a puzzle that doesn't jam
  untouched. (attempt)
- The same floor and orders always start in the same way, however the floor came to be like that.
  Until the first step, the robots have the squares and routes that Replay would give them. (shift)

These are only tested:

- The page notes how each try went, counts its changes, and gives its stars to the level or the
  puzzle.
- Replay plays the same orders from the start, so before the first step it does what Play does.
  Whatever is changed before that step, the two go on alike.
- A fix can be tried on surprise orders, unless the floor has only one shelf.
- All seven levels jam, in rings of two, four or eight robots. Each has a three-star fix that
  follows its hint.

## Stepping back

Step back pauses and shows the step before, so that a child can see how a ring formed. These rules
are proved:

- It never changes the floor or the orders, and neither counts as help nor wipes any out. The
  compiler also checks that it saves nothing. (timeline, game)
- Going back and then forward again comes to the very same steps, with the robots, claims, boxes and
  routes as they were left. That includes any help, so a step that's shown again may clear a ring or
  start a robot backing up. Each robot still moves only to the square that it had claimed, and obeys
  the arrows that are there now, unless it's backing up. In a try with no help, each step is exactly
  what a fresh one would be. (timeline, round_trip)
- It's refused in just three cases. The first is step 0. The second is step 1 of a try that had
  help, since Play has to go from step 0 as Replay does. The third is where a robot or its route at
  the step before would break the rules on the floor as it is now, such as by using a passing place
  that has been rubbed out. (timeline, misfit)

These are only tested:

- The tries and stars stay as they are, and no result is listed twice. Rewind starts a new try.
- A jam that the child cleared at some step doesn't come back there. A change to the floor stays on
  show at earlier steps, but the robots only act on it from the step at which it was made.
- Changing the floor or backing up at an earlier step forgets the later ones. A tool that's refused,
  or changes nothing, forgets nothing.
- A refusal names the right robot and square.

## Making puzzles

A puzzle starts as solid wall or as a copy of an untouched level. It has two to eight robots, one to
three orders for each, and a title of up to 30 characters. These rules are proved:

- My puzzles holds up to twelve, and adding, changing or deleting one changes no other. (library)
- The editor only refuses an arrow that would cover a shelf or a home, or take away a way to one.
  Putting down a tile changes no other square, except the one that a shelf or a home moves from.
  (drafting)
- A draft can be played exactly when every robot has a home, every ordered toy has a shelf, every
  arrow points at an aisle or a home, and every shelf and home can be reached. Otherwise, the fault
  that's found for the child to mend is a real one. (drafting, design)
- Playing a puzzle never changes its own floor or orders, loses no stars, and never raises its
  *number to match*, which is how many changes the third star allows. That's counted from the
  maker's fix. Only the maker sets that fix, with a shift that finished with no help on the puzzle's
  own orders. (puzzle)
- Editing the floor, robots or orders clears the changes, stars and maker's fix, and whoever edited
  it becomes the maker. Renaming changes only the title. (puzzle)
- Going back to an earlier version brings its floor, robots, orders, changes, stars, fix and maker
  back together, and leaves the title. (puzzle)

These are only tested:

- The maker's smallest fix is the one that's kept, and the hint names one square of it.
- Undo in the editor goes back to the version before the last edit. An edit clears the tries too,
  and they don't return.
- An edit that clears changes, stars or a fix says so on the screen, until they're back, a tool is
  chosen or the editor is left.
- Choosing fewer robots leaves their homes on the floor, where they still have to be in reach.
- A title's characters are Unicode code points. The field needs room for two to take an emoji.
- A puzzle's shift that's still running at step 1,000 stops, and says that it took too long. That's
  neither a jam nor a fix. The levels have no limit.

## Sharing puzzles

These rules are proved:

- A link reads back as exactly the title, floor, orders and fix that were written in it. A child who
  decodes one can therefore read the maker's fix. (link)
- Whatever a link holds, it only opens a playable puzzle that comes to a real ring within 1,000
  steps. Its fix changes only passing places and arrows, leaves no arrow pointing nowhere and
  nothing out of reach, and delivers every box within 1,000 steps with no help. (challenge, trial)
- A link opens a puzzle with its own floor, orders and number to match, and never overwrites one. If
  the list has the same puzzle already, that's opened with its work intact. Otherwise it's added
  with no changes or stars, unless the list is full. A refused link leaves the list as it was.
  (library)

These are only tested:

- Share gives a link once a puzzle jams untouched and has a maker's fix. Such a link is accepted,
  and the tools can make its fix a square at a time. A damaged link is noticed by its checksum, and
  refused.
- Two puzzles are the same if they have the same floor, orders and number to match, whatever their
  titles. So a link with a better fix adds a second puzzle.
- A friend who beats the maker's number earns three stars, and can pass the same link on.
- If the list is full, the page says that the link didn't open, and the link waits in its tab. So
  does one whose puzzle the browser can't save, though that can still be played. Try again, in the
  message or in My puzzles, opens it. Never mind, New player or another link drops it.
- A waiting link stays in the address, so that a reload tries it again. Any other is cleared from
  the address once it has been read.
- While the message about a full list is up, the link opens by itself if another tab's save turns
  out to have its puzzle, or room for it. Once a puzzle has been deleted, it waits for Try again, so
  that the child chooses which link gets the room.
- Links that are opened at the same moment each show their own puzzle. A tab is left saying that its
  link didn't open only if the list ends up full without its puzzle. That's tried with five tabs
  whose saves cross in drawn orders, and with up to seven real tabs.
- If a friend's puzzle was open last, a new tab whose link is refused shows My puzzles.

## Saving

A browser has no lock on its storage, so if two tabs save within a few milliseconds, one change may
be lost. The proofs about the list of puzzles are for one change at a time. One rule here is proved:

- Putting back a puzzle that another tab's save missed replaces none, and never brings back one that
  the list has noted as deleted. (library)

These are only tested:

- The browser remembers each level's floor and best stars, and the puzzles, finished or not. Floors
  are turned into text and back unchanged, and saves from earlier versions keep their stars.
- A reloaded tab opens whatever any tab opened last.
- The tries and Undo don't outlast a reload, or leaving the level or the puzzle.
- New player, under How to play, clears all the floors, stars and puzzles.
- Each change is made to the newest save. If another tab changes the floor that's open, or edits the
  puzzle, this tab starts its shift afresh and forgets what it could undo.
- A new puzzle isn't lost to another tab's save, since the tab that added it puts it back, if that's
  still open and there's room. This relies on random ids, which two tabs share about once in a
  billion races.
- The puzzles are saved together, apart from the levels. If their save is damaged, it's set aside
  whole, and the list starts empty.

## The code

It's all in site/src, where app.stet has the page. The names in parentheses above, and those below,
are .stet files. A .tests file beside one tests it, and the other .tests files cover a subject of
their own. Helpers that tests share are in helpers.tests, page_helpers.tests and
random_floors.tests.

- **The rules** have no vars or views. Besides the files named above, they're in robot, turns,
  giving_way, backing_up, level and sketch. The page runs nothing in reach, conduct, standstill or
  round_trip, which are only for the proofs.
- **Where the child is** is kept in current. navigation moves between screens and into the editor,
  and restarts the shift when its save changes.
- **Play** is in game, which has the shift. attempts lists the tries, floor_changes applies changes
  and undoes them, and tools has the tool in hand. workshop has the editor's tile and its Undo.
- **Input on the floor** comes to the buttons that pad draws. pointer turns it into taps and drags,
  and brush applies the tool to them.
- **Saving** in play goes through saves, to progress for a level or my_puzzles for a puzzle.
- **Links** are given by sharing, and opened by incoming_link, whose `Status` lists a link's states.

To add a level, draw it in levels.stet with no passing places. Then add its rings to levels.tests,
and its fix to helpers.tests.

The page uses Stet's look, icons, tabs, dialog, tooltips, shortcuts and extra/undo. Step back
doesn't use extra/undo, since it has to check the step before against the floor, and its claims are
about all the steps that are kept. The page leaves out toasts, since a refusal has to stay for as
long as a child needs to read it, and the message about cleared stars has to go as soon as Undo
brings them back. It leaves out extra/data_table, since its lists are short, with nothing to sort,
filter or select.
