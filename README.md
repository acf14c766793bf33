# The Last Water Hole

A puzzle in a web page, drawn on a 2D canvas. Summer is shrinking an oasis, and you choose which
square dries each week. The animals shuffle round the shore, the fish retreat, and you win when no
two rivals drink from the same pool. There are twelve oases, and each has a par to match. You can
make more, flip them, and share them by link.

    stet run --watch    # serves it at http://127.0.0.1:8080
    stet test           # needs Chromium, and with --scripts, Python 3.10 or later
    stet prove
    stet release        # writes the site to site/dist

It's written in Stet, whose pages are experimental, and it needs Node 22.15 or later to build. It has
been tried only in Chromium.

## How to play

Point at a square on the water's edge to see what would happen, and click to dry it. On a touch
screen, tap once to look and again to dry. The arrow keys and Enter work too, and so do Z to undo, Y
to redo, R to start over, H for a hint and ? for the rules.

Par earns three stars, up to two weeks more earns two, and any other win earns one. The browser
keeps your best results, and each game that's half played. The oases can be played in any order, and
once all twelve are won, each win of one of them brings the rains.

## The rules

- A move dries exactly one square, which has to be water with something else on at least one side.
- Pools, walks and swims go only through shared edges. Animals can't cross water, rocks or palms,
  but can walk past each other and over dried mud.
- An animal stands on a square of its own, and drinks from the one square that it faces.
- After each move the animals choose places, largest first, and each takes the nearest free one that
  it can walk to. So it stays put if it can, and otherwise turns on the spot if it can.
- Each fish swims one square a week toward the nearest deep water, and stays once it's there.
- A move that would strand a fish is refused, and the page says which fish.

[SPEC.md](SPEC.md) leaves some things open, and they're decided like this:

- A place is *free* unless a larger animal has chosen it, or one of the same size has it. So a large
  animal may push a small one even when an empty place is just as near.
- The rim of the board isn't a shore, so water there can dry only if it's beside something else. The
  picture shows it running off the board, with no bank there.
- Animals of one size choose in the order that they stood in at the start, by rows from the top left.
- Between places that are equally near, an animal goes furthest to its own left, and then furthest
  ahead. That sends a line of pushed animals clockwise round a pool. There it faces the way that it
  did if it can, and otherwise turns left, or else right, or else about.
- Between ways to deep water that are equally short, a fish takes the first of north, east, south
  and west. North is the top of the board.
- A fish is *stranded* if no water would lead from it to deep water, even if it's still in a puddle.
  Fish can share a square.
- A move that would leave an animal nowhere to drink is refused too, and doesn't lose the game.
- The rivals are elephant and rhino, zebra and lion, and any two of lion, hyena and gazelle.

## What the page has to do

**Hints on the twelve.** A week is *on course* if par can still be made from it, by any moves.

- On course, a hint names a square that keeps the player on course, and the weeks left.
- Off course, it gives a shortest way within four weeks. If there's none, it sends the player back to
  the latest week that was on course.
- So it never sends back a player who can still make par, nor anyone past a week from which they
  could.

**Kept games**

- Each oasis keeps its own game, at the week last shown, through a reload or a visit to another
  oasis. Undo then steps back through its weeks to the start. Redo is lost, and so is a game that was
  started over.
- A game that's left at week 0, or left won, isn't kept.
- A reload opens the oasis that was showing if it has a kept game, and otherwise the first that's
  still to win.
- A kept game comes back as exactly what its moves lead to, on its own oasis, and never changes a
  best result by coming back. One that can't be read or played, or would already be won, is dropped
  alone.
- Asking for an oasis, by its button, Play, Flip or a link, shows its kept game, even in a tab that's
  showing that oasis already. There, if none is kept or it's the one that's showing, the tab's game
  stays as it is, Redo included. So a win goes on showing, and Start over plays it again.
- If saving fails, play goes on, and a game lasts until the page is closed or reloaded, or another tab
  changes what's kept for that oasis.
- Tabs share their games, and the last save of each oasis wins. A new tab counts as a reload of the one
  that last opened an oasis.

**When storage is full**

- The page says so, and play goes on. Once there's room, a tab's next save works, whatever other tabs
  have saved meanwhile.
- A result that couldn't be saved is saved with that tab's next move, Undo, Redo or Start over. Each
  oasis then has the best result that any tab has saved or this one got.
- The last tab to change the draft wins, with the draft that it shows. Until then, a tab whose draft
  couldn't be saved goes on showing its own.

**The line, the keys and the screen**

- In a week where rivals still quarrel and no square can dry, the report ends with "No square can dry
  now. Undo, or start over."
- While the line speaks of another square that the mouse is on, Enter or Space only shows what it
  would for the focused square. The next press dries it. That includes a hint or a report about the
  mouse's square. With the mouse on bare land, the line says nothing new, so the first press dries.
- Unless the rules are open, an arrow key that's pressed off the board brings the focus to it, and
  dries nothing. With Alt, Ctrl or Command, it's left to the browser.
- At 360 by 640 and at 844 by 390, the advice, the whole board and a long forecast show together
  without scrolling. The board's letters and numbers are easy to read, and stand outside the
  picture, so nothing in it covers them.
- In high contrast, light or dark, earned stars are solid and the others hollow. The showing oasis's
  button, and any other that's chosen, takes the theme's highlight colors.

**A limit.** Saved results of the twelve aren't judged one by one. One that can't be read hides all the others, and
the next win moves them to the key `scores.unread`. One below par is believed, and can never be
bettered. The page writes neither, so it takes an edit by hand, or a change to a level's map.

## Your own oases

**Drawing**

- "Make an oasis" opens the one draft, which outlasts a reload and is the same in every tab. It can be
  cleared, or given any oasis's start. Neither changes its name.
- The tools lay sand, rock, palm, shallow or deep water, add or remove fish and animals, and turn
  animals. Every change to the board can be undone and redone, until a reload or another tab's change.
- A square holds one fish, on water, or one animal, on sand, and loses it if the ground stops suiting
  it. Twelve of each is the most. A new animal faces water if it can, and one that replaces another
  faces as that did.
- Each tool has a key, which its tooltip and "How to play" give. The arrows and Enter then use it.
- The name has 1 to 30 characters, counted as Unicode code points, without any spaces round it. Those
  are taken off a typed name, but a link that has them is refused, and a saved oasis is spoiled.
- Mouse, finger and keyboard each do everything. At 360 by 640 and 844 by 390, the tools and the whole
  board show together.

**Trying**

- "Try it" plays the draft by the usual rules. It's refused, with the reason, if an animal doesn't
  face water, or else a fish can't reach deep water, or else no rivals share a pool, or else the name
  is too short or too long. It names the first such square, by rows.
- A try isn't kept, and never touches a kept game. A reload during one opens the first oasis that's
  still to win, and a reload while drawing goes by the oasis that showed last.
- Winning puts the oasis in My oases, with that game as its result and its *known way*, whose length
  is par. If it's there already, that's one more win.

**My oases**

- It lists those made or received, newest first, with name, par and stars. Each can be played, flipped,
  shared, or removed after a question, along with its result and game. Any tab that's playing it then
  goes to the first of the twelve that's still to win.
- Two are the same when ground, fish, animals and facings all are. The same oasis is listed once,
  under its first name and in its first place. A copy of one of the twelve is separate from it.
- A shorter win, or a link with a shorter way, replaces the known way, and stars follow the new par.
- Results, kept games and reloads work as for the twelve. The rains and the star total count only the
  twelve, and it never rains on one of your own.
- A win at par says "No shorter way is known."
- A saved oasis that's spoiled is dropped alone. If saving fails, the page says so, and playing and
  sharing go on until it's closed or reloaded.

**Flipping**

- "Flip" lists an oasis's mirror image as the newest, with no result, and shows it for play. Column A
  changes places with K, B with J, and so on, with their ground, fish and animals. East and west change
  places too. From then on it's an oasis like any other.
- Its name is the first 20 characters of the old one, less any spaces at their end, and " (flipped)".
- The known way is flipped with it, and gives its par. If that brings peace early, it ends there.
- If the mirror image is listed already, that one is shown, with its own name, place, result and kept
  game. It takes the flipped way if that wins and is shorter. An oasis that's its own mirror image is
  simply shown.
- If the flipped way doesn't win, and the mirror image isn't listed, it opens as a try, and the page
  says why. There's no search for another way. Winning lists it, as for any try. The draft is left alone.
- That's because every listed oasis has to be winnable in its par, and the rules' ties aren't the same
  in a mirror: an animal goes to its own left, those of one size choose from the top left, and a fish
  goes east before west. So a mirror image may need another way, or have no way at all. The flipped way
  fails for copies of nine of the twelve.
- A mirror image starts with no kept game, unless one was left when its entry was spoiled or couldn't be
  saved. That game comes back, as it would by a link.
- Mouse, finger and keyboard can each flip. At 360 by 640, a row's four buttons fit side by side.

**Links**

- "Share" shows a link and copies it. After `#oasis=` it holds the name, the oasis and the known way,
  which can't be made out at a glance, but aren't secret.
- Opening it, even in a tab that's already playing, lists the oasis and shows it for play. It never
  changes a result or a kept game. A later reload doesn't open it again.
- A link is refused if it can't be read, breaks a rule above, or has a way that doesn't first bring
  peace at its last move. The page then opens as usual, adds nothing, and says "That link doesn't hold
  an oasis that can be won."

**Hints**

- While the moves begin the known way, a hint names its next square and the weeks left.
- Otherwise it gives a shortest way within four weeks. The page keeps drawing, and a move stops the
  search.
- If there's none, it says so, and names the week in which the known way parts from the player's. A
  try has no known way, even if its oasis is listed.
- **A limit.** A search stops after ten seconds, which count even while the tab is hidden. If it isn't
  finished, the hint names only the weeks that it has ruled out in full, as in "There's no way to peace
  within 2 weeks from here. Looking further would take too long." Any sentence about the known way
  follows. So a slower device may rule out fewer weeks, but never less than one. The twelve's hints have
  no such limit.
- **A limit.** These hints never send a player back, since other ways to par aren't known. So one that
  finds no way doesn't mean that par is lost, and one that follows the known way may miss a shorter.

**What must always hold**

- Every oasis in My oases can be won in its par, however it got there.
- A link gives exactly the oasis that was shared.
- No oasis gets another's result or kept game, whatever their names, and the twelve play as before.
- A flipped oasis is the exact mirror image, so flipping that gives the first one's board again.
- Flipping never changes a result or a kept game.

## What's proved

These hold for every oasis and every move. Working out a move is proved never to panic or run forever,
but drawing it and putting it into words aren't. The other claims are about calls that return.

**The rules**

- An oasis starts with just the ground, animals and fish that it's given, and animals of one size
  keep their order. It's refused only if an animal has no place of its own to drink, or a fish has no
  way to deep water (oasis.stet).
- A move that's played dries the chosen edge square and no other, and counts as one week. One that's
  refused changes nothing (oasis.stet, play.stet).
- A move is refused only for a reason that's true: the square isn't water at an edge, that fish
  would be stranded, or that animal would have no free place to walk to when its turn came. If
  several are true, it's the first of those (oasis.stet).
- In every week, each animal has a square of its own and faces water, and each fish is in water
  that's joined to deep water (oasis.stet).
- The animals choose from the largest down, and none passes over a free place that's a shorter walk
  away, or that's as near and wins the tie (shore.stet). None moves unless its own water dried or a
  larger animal took its square (oasis.stet).
- A fish in deep water stays there unless its square dries. Any other moves to a square beside it
  that's nearest to deep water, with ties settled as above (fish.stet).
- Two squares are in one pool just when water joins them through shared edges, and each square of
  water is in exactly one pool. A pool has split just when two squares that were in one are in two,
  and is gone just when none of its water is left (distances.stet, pools.stet).
- The rivals are just those listed above (animals.stet). An oasis is at peace just when no two rivals
  drink from one pool. Water is calm just when someone drinks from its pool, and no two rivals do
  (pools.stet).
- Play is stuck just when rivals still quarrel and every square is refused (pools.stet). That the
  report then says so is only tested, and only from week 1 on.

The claims take from the code which ground is land or water, which square an animal drinks from, and
what each species weighs. The model below checks the first two, and the order of the weights.

**Hints, forecasts and results**

A *level* is one of the twelve, and the hints here are theirs.

- A way that the solver finds can be played, brings peace and is a shortest one. When it says that
  there's none within so many weeks, there is none (solver.stet). That it gets to an answer is only
  tested.
- A hint's square can dry, and peace can then come in the weeks that it names. It can't come sooner,
  unless the level's par is wrong. "No way within 4 weeks" is true, and the week to go back to was on
  course (advice.stet).
- If a level's par is right and it has every way to par, then a player who's on course is kept on
  course and told the weeks left, and nobody is sent past a week that was on course (advice.stet).
  That it has them all is only tested.
- A square has a forecast just when it can dry (notices.stet). The picture plans its forecast from
  what that move would do, and keeps no forecast or calm water from another week (scene.stet). The
  words, and the arrows, lilies and red lines that are drawn, are only tested.
- A game's oasis is always just what its moves lead to, so Undo and Redo can't bring back part of a
  week (play.stet). That they bring back the right week is only tested.
- A result is recorded only for a game that has won that level, and is that game's weeks. The better
  of it and the old one is kept. No other level gains, loses or changes a result, and a result earns
  its stars as above. Merging two tabs' results gives each level the better one (scores.stet). That
  the page records each win, and stores the answer or the merge, is only tested.
- A game is worth keeping just when it's past week 0 and isn't won. A kept text comes back just when
  it names moves that can all be played with no week at peace, and then as just what they lead to
  (keeping.stet). That the names read back as the same squares, and that the page saves each week and
  reopens the right oasis, are only tested.
- Only a move can record a result, and the page saves nothing else but the games, the oasis that's
  showing, My oases, the draft and the sound setting (app.stet). Bringing a game back writes nothing
  (game.stet), and a game is saved only under its own oasis's key (kept.stet).

**Your own oases**

- A draft has at most twelve fish and twelve animals, each alone on ground that suits it (plan.stet).
  A tool does its job on the chosen square and changes no other, and objects just when the square
  doesn't suit it or there would be thirteen (tools.stet). Which way a new animal faces, copying, Undo
  and Redo are only tested.
- A draft is fit to try just when it has none of the four flaws, and the one that's given is the first
  (design.stet). How it then plays depends on its board alone.
- Every oasis in My oases has a known way that can be played, and first brings peace at its last move,
  whether it came from a win, a link, a flip or storage (challenge.stet). Its result is never below its
  par (listing.stet).
- A link's code gives back just the name, the oasis and the way that were put in it, and reading a
  code never panics (packing.stet). That the code gets into the address and out again, and that a
  damaged one is refused, are only tested.
- A flipped board is the exact mirror image, and flipping it gives the first board again. Its way is
  the known way flipped, up to the first week of peace, and it has none just when no week of that brings
  peace (flipping.stet). Its name is only tested.
- A link offers My oases only the oasis that it holds, and a flip only the mirror image. Neither comes
  with a result, or records one for the twelve (sharing.stet, my_oases.stet, own.stet, app.stet). That
  the oasis is then listed and shown, or that a flip opens a try instead, is only tested.
- When a win, a link or a flip is merged with an oasis that's listed, the oasis keeps its name and its
  place, and takes the shorter way and the better result (listing.stet). That the page saves just that
  merge, and nothing else with it, is only tested. So it's tested, and not proved, that a link or a flip
  never changes a kept game, or a result in My oases.
- Two oases of your own share a key just when their boards are the same, and none shares its game's
  key with one of the twelve. A try has no key (packing.stet, keeping.stet). A saved oasis is taken
  only from its own key (listing.stet), and is removed only after a yes (app.stet).
  That it reads back as it was saved, the list's order, and that its game is removed with it and no
  sooner, are only tested.
- While the moves begin the known way, a hint is its next square and the weeks left. Otherwise it's a
  shortest way within four weeks, or a true "no way" with the right week of parting. It never sends a
  player back. A search that's stopped early names only weeks within which there's truly no way
  (advice.stet). That it's stopped in time, that it names all the weeks that it has been through, and
  that a try is given no known way, are only tested.

## What's checked as it runs

- When the page is built, each level's map has to be a fit oasis, and its way has to win. Its other
  ways to par are found then too, among the squares that the level lists. That takes about two
  seconds after a change to the rules, and stet then notes that `levels` is slow to work out.
- Asking for a hint and saving a game both check that the game began on its level.
- Saved results of the twelve are all ignored unless every one can be read and is at least one week.
  One that was written by hand is otherwise believed.
- Each of My oases has its way played through as it's read, from a link or from storage. A result of
  par or more that was written by hand is believed.
- Each name is checked for its length and for spaces round it, whether it comes from the draft, a link,
  a flip or storage. Drawn names test that none which the maker or a flip gives is refused.
- Each flip checks that the mirror image is fit to play, and would panic if it weren't. Random oases
  test that it is.

## What's only tested

- That each par of the twelve is the fewest weeks possible. One test searches every shorter game with the proved
  solver, and another with the model.
- That each level has every way to par. A test tries every game of that length, and then judges the
  hint in each week that's on course. After a change to a map, it names the squares to list.
- That the claims mean what the rules above say. rules/model.tests has the rules over again, with
  none of the game's logic. The game, the solver and the sentences are compared with it on random
  oases, and it judges hints that are followed to the end.
- Reading a map, and the names of squares.
- The rest of the page: the picture, the sentences, touch, keys, and that the right game is passed to
  the proved code. The tests read back the words and sample the canvas's pixels. session.tests plays
  at random, with Undo, Redo, other oases and reloads, and checks every square and the saved results
  after each step.
- That asking for an oasis shows its kept game. shared_games.tests plays two tabs at random, while
  storage fills and empties. shared_saves.tests does the same for results, the draft and the sound.
- That the board and the line under it fit together in windows from 320 by 320 pixels up, though it
  may take a scroll to get there, and a long sentence may run over. At 360 by 640 and 844 by 390, that
  each oasis's advice and board show at once with a forecast of four moves, in the tests' fonts.
- That each canvas is painted again after the browser wipes it, as one does when it loses its GPU.
  That's a script, in site/test.
- That in high contrast each row of stars shows what it has earned, and the buttons can be read. That's a
  script too, which looks at the pixels with forced colors emulated.
- That a held Enter presses only once. Both the page and Stet guard against that, so the test passes
  without the page's own guard.

Nothing checks how the sounds sound. A script times a hint on a crowded board that's nearly all shore.
It ruled out three weeks in its ten seconds, at about 30 frames a second. By hand, with 10,000 oases
listed, the page opened in a second, and the list in five. Flipping a full board with a way of 57 weeks
then took a twentieth of a second.

## The code

| In site/src | |
|-|-|
| rules/ | The game, with no vars or views. Start at oasis.stet. The maps are in levels.stet. |
| rules/proofs/ | The lemmas about pools and the solver. |
| picture/ | The canvas. Start at scene.stet. There are no image files. |
| rules/plan, design, challenge, listing, flipping | An oasis of your own: drawn, fit to play, won, listed and flipped. |
| game.stet, hint.stet, progress.stet, kept.stet, draft.stet, own.stet | The state, and what's saved. |
| words.stet, notices.stet | The sentences under the board. |
| app.stet, board.stet, scoreboard.stet, herd.stet, help.stet | The views. Each square is an invisible button over the canvas, for the keyboard and screen readers. |
| maker.stet, my_oases.stet, sharing.stet | The views for drawing, the list and links. |

Of Stet's parts, it uses the look, icons, dialog, tooltips, shortcuts, extra/undo, and toasts for a
refused link or a failed save. It leaves:

- toasts for a forecast, which changes with each square and belongs in one fixed line under the board;
- extra/data_table, since My oases is a list in one fixed order, with nothing to sort or select;
- tabs, which would take the arrow keys, where those have to bring the focus to the board;
- list_keys, which moves along a list, where the board needs two directions;
- extra/zoomable, since the whole board fits a phone, and a double tap has to dry a square.
