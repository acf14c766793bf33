# The Last Water Hole

The Last Water Hole is a puzzle in a web page. Summer is shrinking an oasis, and you choose which
square dries each week. The animals shuffle round the shore, the fish retreat, and you win when no
two rivals drink from the same pool. There are twelve oases, and you can make more, flip them, and
share them by link.

## Starting it

You need Stet, and Node 22.15 or later. Run this in the project's folder, and open
http://127.0.0.1:8080 in a browser.

    stet run --watch

Stet's pages are experimental, and this one has been tried only in Chromium.

## Winning the first oasis

The page opens at The Narrow Neck, where a zebra and a lion quarrel over one pool. Here `~` is
shallow water, `=` is deep water, `Z` is the zebra and `L` is the lion. The other animals, the fish,
the rocks and the palms are left out.

       A B C D E F G H I J K
    1  . . . . . . . . . . .
    2  . . . . . . . ~ ~ . .
    3  . . ~ ~ ~ . ~ ~ ~ ~ .
    4  . Z ~ = ~ ~ ~ = = ~ L
    5  . . ~ = ~ . ~ = ~ ~ .
    6  . . ~ ~ . . . ~ ~ . .
    7  . . . . . . . . . . .
    8  . . . . . . . . . . .

1. Point at F4, the neck of the pool. The line under the board says "If F4 dries, the pool splits
   and fish swim toward the deep."
2. Click it. Each rival now has its own pool, and the page says "Peace in 1 week" and gives you
   three stars.
3. Press "Next oasis" to go on.

With a finger, tap once to look and again to dry. The arrow keys and Enter work too, and so do Z to
undo, Y to redo, R to start over, H for a hint and ? for the rules.

## The rules

- A move dries exactly one square, which has to be water with something else on at least one side.
- Pools, walks and swims go only through shared edges. Animals can't cross water, rocks or palms,
  but can walk past each other and over dried mud.
- An animal stands on a square of its own, and drinks from the one square that it faces.
- After each move the animals choose places, largest first, and each takes the nearest free one that
  it can walk to. So it stays put if it can, and otherwise turns on the spot if it can.
- Each fish swims one square a week toward the nearest deep water, and stays once it's there.
- A move that would strand a fish, or leave an animal nowhere to drink, is refused with the reason.
- The rivals are elephant and rhino, zebra and lion, and any two of lion, hyena and gazelle.
- Each oasis has a *par*. A win in that many weeks earns three stars, up to two weeks more earns
  two, and any other win earns one.
- The twelve can be played in any order. Once all are won, each win of one of them brings the rains.

[SPEC.md](SPEC.md) leaves some things open, and they're decided like this:

- A place is *free* unless a larger animal has chosen it, or one of the same size has it. So a large
  animal may push a small one even when an empty place is just as near.
- Animals of one size choose in the order that they stood in at the start, by rows from the top
  left.
- Between places that are equally near, an animal goes furthest to its own left, and then furthest
  ahead. That sends a line of pushed animals clockwise round a pool. There it faces the way that it
  did if it can, and otherwise turns left, or else right, or else about.
- Between ways to deep water that are equally short, a fish takes the first of north, east, south
  and west. North is the top of the board.
- A fish is *stranded* if no water would lead from it to deep water, even if it's still in a puddle.
  Fish can share a square.
- The rim of the board isn't a shore, so water there can dry only if it's beside something else. The
  picture shows it running off the board.

### What must always hold

- Every animal has a square of its own and faces water, and every fish can reach deep water.
- A game is exactly what its moves lead to on its own oasis, however it came to be showing.
- Only a winning move records a result. Bringing a game back never changes one.
- No oasis gets another's result or kept game, whatever their names.
- Neither a link nor a flip ever changes a result or a kept game.
- Every oasis in My oases can be won in its par, however it got there.
- A link gives exactly the oasis that was shared.
- A flipped oasis is the exact mirror image, so flipping that gives the first one's board again.
- A hint never sends back a player who can still make par, nor anyone past a week from which they
  could.

### Your own oases

**Drawing.** "Make an oasis" opens the one draft, which can be cleared, or given any oasis's start.
Neither changes its name.

- The tools lay sand, rock, palm, shallow or deep water, add or remove fish and animals, and turn
  animals. Each has a key, which its tooltip and "How to play" give.
- A square holds one fish, on water, or one animal, on sand, and loses it if the ground stops
  suiting it. Twelve of each is the most. A new animal faces water if it can, and one that replaces
  another faces as that did.
- Every change to the board can be undone and redone, until a reload or another tab changes the
  draft.
- An oasis's name has 1 to 30 Unicode code points, with no spaces round it. Those are taken off a
  typed name when the draft is tried, but a link that has them is refused, and a saved oasis is
  spoiled.

**Trying.** "Try it" plays the draft by the usual rules. It's refused, with the reason, if an animal
doesn't face water, or else a fish can't reach deep water, or else no rivals share a pool, or else
the name is too short or too long. It names the first such square, by rows. The move that wins a try
puts the oasis in My oases, with that game as its result and its *known way*, whose length is par.
If it's there already, that's one more win.

**My oases** lists those made or received, newest first, with name, par and stars.

- Each can be played, flipped, shared, or removed after a question, along with its result and its
  saved game. Any tab that's playing it then goes to the first of the twelve that's still to win.
- Two are the same when ground, fish, animals and facings all are. The same oasis is listed once,
  under its first name and in its first place. A copy of one of the twelve is separate from it.
- A shorter win, or a link with a shorter way, replaces the known way, and stars follow the new par.
  A win at par says "No shorter way is known."
- The rains and the star total count only the twelve, and it never rains on one of your own.

**Flipping.** "Flip" lists an oasis's mirror image as the newest, with no result, and shows it for
play. Column A changes places with K, B with J, and so on, and so do east and west.

- Its name is the first 20 code points of the old one, less any spaces at their end, and "
  (flipped)".
- The known way is flipped with it, and gives its par. If that brings peace early, it ends there.
- If the mirror image is listed already, that one is shown, with its own name, place and result. It
  takes the flipped way if that wins and is shorter. An oasis that's its own mirror image is simply
  shown.
- The rules' ties go differently in a mirror, so the flipped way may not win, as with copies of nine
  of the twelve. There's no search for another way. A mirror image that isn't listed then opens as a
  try, and the page says why. The draft is left alone.

**Links.** "Share" shows a link and copies it, if the browser allows. After `#oasis=` it holds the
name, the oasis and the known way, which can't be made out at a glance, but aren't secret.

- Opening it, even in a tab that's already playing, lists the oasis and shows it for play. A later
  reload doesn't open it again.
- A link is refused if it can't be read, breaks a rule above, or has a way that doesn't first bring
  peace at its last move. The page then opens as usual, adds nothing, and says "That link doesn't
  hold an oasis that can be won."

### Hints

A hint names the next square and the weeks left, at once if it can, and otherwise after a search for
a shortest way within four weeks. The page keeps drawing during a search, and a move stops it.

| On | The hint comes at once | If the search finds no way, the hint says so, and |
|-|-|-|
| one of the twelve | while the player is *on course*, which means that par can still be made | sends the player back to the latest week that was on course |
| one of My oases | while the moves begin the known way | names the week in which the known way parts from the player's |
| a try, even of a listed oasis | never | adds nothing |

Other ways to par aren't known for your own oases, so hints there never send a player back. "No way"
then doesn't mean that par is lost, and a hint that follows the known way may miss a shorter one.

Except on the twelve, a search stops after ten seconds, which count even while the tab is hidden.
The hint then names only the weeks that it has ruled out in full, as in "There's no way to peace
within 2 weeks from here. Looking further would take too long." Any sentence about the known way
follows. A slower device may rule out fewer weeks, but never less than one.

### What the browser keeps

The browser keeps your best results, My oases, the draft, the sound setting and half-played games.
All tabs share them.

- Each oasis keeps its own game, at the week last shown, through a reload or a visit to another
  oasis. Undo then steps back through its weeks to the start. Redo is lost, and so is a game that
  was started over. The last tab to save an oasis's game wins.
- A game that's left at week 0, or left won, isn't kept. Nor is a try, which starts afresh each time
  and never touches a kept game.
- Asking for an oasis, by its button, Play, Flip or a link, shows its kept game, even in a tab
  that's showing that oasis already. There, if none is kept or it's the one that's showing, the
  tab's game goes on, Redo included. So a win goes on showing, on your own oases too, and Start over
  plays it again.
- A reload opens the oasis that showed last if it has a kept game, and otherwise the first of the
  twelve that's still to win, as it does during a try. A new tab counts as a reload of the one that
  last opened an oasis.
- A kept game that can't be read or played, or would already be won, is dropped alone. So is an
  entry of My oases that's spoiled. If an entry was spoiled or never saved, a game that it left
  comes back when a link or a flip lists that oasis again.

**When a save fails,** playing, drawing and sharing go on, and the page warns of it, unless it's
only a half-played game of the twelve. What's unsaved lasts in that tab until it's closed or
reloaded. Once there's room, the tab's next save works, whatever other tabs have saved meanwhile.

- An unsaved result or entry of My oases is saved with that tab's next move, Undo, Redo or Start
  over. Each oasis then has the best result that any tab has saved or this one got.
- An unsaved game is saved when it next changes. It's dropped if another tab first changes what's
  kept for that oasis.
- A tab whose draft is unsaved goes on showing its own. The last tab to change the draft wins, with
  the draft that it shows.

### The line, the keys and the screen

- From week 1 on, if rivals still quarrel and no square can dry, the report ends with "No square can
  dry now. Undo, or start over."
- While the line speaks of another square that the mouse is on, even in a hint or a report, Enter or
  Space only shows what it would for the focused square. The next press dries it. With the mouse on
  bare land, the line says nothing new, so the first press dries.
- Unless the rules are open, an arrow key that's pressed off the board brings the focus to it, and
  dries nothing. Off the board, an arrow with Alt, Ctrl or Command is left to the browser.
- A mouse, a finger and the keyboard can each do everything, including drawing and flipping.
- At 360 by 640 and at 844 by 390, the whole board shows without scrolling, together with the advice
  and a long forecast, or with the tools. At 360 by 640, the four buttons of a row of My oases fit
  side by side. The board's letters and numbers are easy to read, and stand outside the picture.
- In high contrast, light or dark, earned stars are solid and the others hollow. The showing oasis's
  button, and any other that's chosen, takes the theme's highlight colors.

## Known faults and limits

- A try that's stuck at week 0 doesn't say so.
- With two elephants, the line says "a elephant".
- A won try whose oasis is then removed asks to be won, and Redo's win doesn't list it.
- An unsaved game can come back by a link after another tab has removed its oasis.
- While storage stays full, a second unsaved win of the twelve gets no new warning.
- In high contrast on a phone, the Sand button is blank.
- A pen dries a square at its first tap.
- Typing the draft's name ends Undo in other tabs.
- On the board, Alt and Left moves the focus, and doesn't go back a page.
- A flipped name can end in half an emoji, and a hand-made link's can hold control characters.
- One spoiled result of the twelve hides them all, and the next win moves them to the key
  `scores.unread`. One below par is believed, and can never be bettered. Either takes an edit by
  hand, or a change to a map.

## What's proved

These hold for every oasis and every move. Working out a move is proved never to panic or run
forever, but drawing it and putting it into words aren't. The other claims are about calls that
return.

- **Moves.** An oasis starts as it's given. A move dries its square and no other, and is refused
  only for the first reason that's true. A refusal changes nothing. Animals and fish move by the
  rules above, ties included, and always have their water. A game is just what its moves lead to.
- **Pools.** The pools, their splitting and vanishing, the rivals, peace in one pool or in all, and
  whether any square can still dry are judged as the rules say. A square has a forecast just when it
  can dry, and the picture plans none from another week.
- **Hints.** A hint's square can dry, and peace can then come in the weeks that it names. A search
  finds only a shortest way, and rules out only weeks that have none, even if it's stopped. Given
  the right par and every way to it, or the known way, a hint follows the table above.
- **Results.** A recorded result is the weeks of a game that won that oasis, and earns its stars as
  above. Only a move records one. Recording or merging keeps the better, and recording changes no
  other.
- **Saves.** Just the half-played games are worth keeping, and only such a game can come back, which
  writes nothing. An oasis of your own shares no key with another oasis, a try has none, and games
  and entries are saved only under their own. An oasis is removed only after a yes. The page saves
  nothing but results, games, My oases, the draft, the sound setting and which oasis is showing.
- **Drafts.** A tool does its job on its square alone, and objects just when the square doesn't suit
  it or there would be thirteen. A draft keeps those limits. It's fit to try just when it has none
  of the four flaws, and the first is the one given.
- **My oases.** Each has a known way that first brings peace at its last move, and no result below
  par. Merging a win, a link or a flip keeps its name and place, and takes the shorter way and
  better result.
- **Links and flips.** A link's code gives back just what was put in it, and reading one never
  panics. A flip gives the exact mirror image, and the flipped way up to its first peace, if it has
  one. Each offers My oases only that oasis, with no result, and records none for the twelve.

The claims take from the code which ground is land or water, which square an animal drinks from, and
what each species weighs. The tests' model checks the first two, and the order of the weights.

Some things are checked on every call instead. Each of the twelve maps has to be fit, and its way
has to win. A hint and a save check that the game began on its oasis. Every name is checked, and
every saved way or link's way is played through. A flip would panic if its mirror image weren't fit
to play. A saved result is believed if it's at least one week, or on your own oasis at least par.

## What's only tested

- Each par of the twelve is the fewest weeks possible, and each has every way to par. After a change
  to a map, a test names the squares to list in levels.stet.
- The claims mean what the rules say. rules/model.tests has the rules over again, with none of the
  game's logic, and the game, the hints and the sentences are compared with it on random oases.
- The page passes the right game and known way to the proved code, and shows and stores its answers.
  That covers Undo and Redo, recording each win, saving each week, reopening the right oasis, and
  the list's order. So it's tested, and not proved, that a link or a flip never changes a kept game
  or a result in My oases, and that a game is removed with its oasis and no sooner.
- Tabs share what's kept, and failed saves are made up for. Two tabs play at random for that, while
  storage fills and empties.
- A search gets to an answer, is stopped in time, and names all the weeks that it has been through.
- Maps, kept moves, saved oases and a link's address read back rightly, and a damaged link is
  refused.
- The draft is copied rightly, a new animal faces the right way, and a flip gets the right name.
- The picture, the sentences, touch and keys are right. The tests read back the words and sample the
  pixels. Stet guards against a held Enter too, so that test passes without the page's own guard.
- The board and its line fit together in windows from 320 by 320 pixels up, in the tests' fonts,
  though it may take a scroll to get there, and a long sentence may run over.
- Scripts in site/test wipe each canvas as a lost GPU would, refuse to copy a link, time a hint on a
  crowded board, and look at the stars and buttons in emulated high contrast on a wide screen.

Nothing checks how the sounds sound. By hand, with 10,000 oases listed, the page opened in a second,
and the list in five.

## The code

    stet test --scripts    # needs Chromium, and Python 3.10 or later
    stet prove
    stet release           # writes the site to site/dist

The code calls the twelve *levels*, and says *stage* for whichever oasis is being played. Each claim
is beside the code that it's about, and so are most tests. The build finds each level's other ways
to par, which is why stet notes that `levels` is slow to work out.

| In site/src | What's there |
|-|-|
| rules/ | The game, with no vars or views. Start at oasis.stet. The maps are in levels.stet, and the lemmas in proofs/. |
| rules/plan, design, challenge, listing, flipping | An oasis of your own: drawn, fit to play, won, listed and flipped. |
| game, hint, draft | The state of the game, its hint and the draft. |
| saving, kept, last_shown, progress, own | What the browser keeps. Start at saving.stet. |
| words, notices | The sentences above and under the board. |
| app, board, scoreboard, herd, help, maker, my_oases, sharing | The views. Each square is an invisible button over a 2D canvas, for the keyboard and screen readers. |
| pointer, focus, commands | What the mouse, a finger, the arrows and the other keys do. |
| painting, picture/, sound | The canvas and the notes. Start at picture/scene.stet. There are no image files. |

Of Stet's parts, it uses the look, icons, dialog, tooltips, shortcuts, extra/undo, and toasts for a
refused link or a failed save. It leaves:

- toasts for a forecast, which changes with each square and belongs in one fixed line under the
  board;
- extra/data_table, since My oases is a list in one fixed order, with nothing to sort or select;
- tabs, which would take the arrow keys, where those have to bring the focus to the board;
- list_keys, which moves along a list, where the board needs two directions;
- extra/zoomable, since the whole board fits a phone, and a double tap has to dry a square.
