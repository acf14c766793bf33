# Reviews

## 2027-01-09, at 72cc6fe

**Tried,** on the built site in headless Chromium, by mouse, keys and touch:

- Sixty random oases, each opened by a link, played to a win and flipped, most with a reload midway.
  Every square after each of 1,014 moves, each mirror image and each flipped par agreed with a model
  that was written afresh from README.md's rules.
- All twelve, won at par by following their hints. Water at the rim. Both phone sizes, with a forecast
  of eight moves.
- Two tabs, full storage, blocked storage, removing and flipping again, double clicks and taps, keys
  behind a dialog, and names that are odd, empty or too long.

No move, par or result was wrong, and nothing panicked. *Twin Pools* below is the one in TICKET.md.

### Bugs, worst first

**1. Flip, Play and a link can pass over a kept game, and the next move then destroys it.**

- Input: list Twin Pools with the way G4 F4 E4 D4 E5, and flip it in tab A. In tab B, flip it too, dry
  E4 F4 G4, and close the tab. In tab A, open My oases and press Flip on Twin Pools again.
- Right: "Twin Pools (flipped)" at week 3. The ticket and README.md say that a mirror image that's
  listed already is shown with its kept game, and README.md says that tabs share their games.
- Seen: week 0, while the saved game is still "E4 F4 G4". Play on its row shows week 0 too. After
  drying E4 and a reload it's at week 1, and the three weeks are gone, with no warning. A link does the
  same: open Twin Pools's link in two tabs, dry G4 F4 E4 in the second, and open it again in the first,
  which shows week 0. "The last save wins" allows the overwriting, but not showing week 0 to a player
  who has just asked for that oasis.

**2. A hint on a crowded oasis takes minutes.**

- Input: draw this, in the notation of rules/maps.stet, press "Try it", and then Hint.

      f  ~  ~  Ev ~  ~  f  ~  Rv ~  f
      ~  Z> ~  ~  ~  ~  .  ~  ~  ~  ~
      ~  ~  ~  ~  L> ~  ~  ~  ~  .  f
      f  ~  .  ~  ~  =  =  Hv ~  ~  ~
      A> ~  ~  ~  ~  .  ~  ~  f  ~  L<
      ~  ~  f  Z^ ~  ~  ~  ~  .  ~  ~
      ~  A> ~  ~  ~  ~  H^ ~  ~  ~  f
      f  ~  ~  f  E^ ~  f  ~  f  R^ f

- Right: an answer in seconds. The board is within the maker's limits, and README.md gives 20 seconds
  for a crowded board that's nearly all shore.
- Seen: "Looking for a way…" for 110 seconds in one run and 165 in another, with 250 MB or more of
  heap, and then "There's no way to peace within 4 weeks from here." That was with no GPU. Another
  crowded board took 10 seconds in the same browser.

**3. A try that's stuck from the start doesn't say so.**

- Input: on a clear board, draw shallow water at E4, a zebra at D4 and a lion at F4. Press "Try it".
- Right: the line says that no square can dry. README.md promises that in a week where rivals still
  quarrel and no square can dry, and the ticket that asked for it says "however it was reached".
- Seen: "Choose a square at the water's edge to dry.", though E4 is refused and there's no other water.
  With more water at B6, drying that reaches the same dead end in week 1, and the line does say so.

**4. A link is accepted though its name breaks the rule.** This takes a link that's made by hand.

- Input: a link to Twin Pools with the way E4 E5 and a right check sum, whose name is three spaces.
- Right: it's refused. README.md says that a name has 1 to 30 characters without any spaces round it,
  and that a link which breaks such a rule is refused. An empty name is, and so is one of 31.
- Seen: it's accepted, and shows for play under a blank title. The name " pad " is accepted as it is too.

### For the owner to decide

README.md names each of these gaps. They were tried, and could hurt a player.

- **Flip often doesn't list the mirror image,** though the ticket says that the player needn't win it
  first. That's README.md's open question. It happened for 10 of the 60 random oases, and for a copy of
  oasis 3 with the way C2 E4. The try that opens has no par, and isn't kept. After H2 H3 there, a second
  press of Flip went back to week 0 with nothing to undo, and a reload left it for oasis 1.
- **One spoiled result hides all twelve.** With all won, and one result then edited to 0, a reload
  opened oasis 1 with no best. It takes an edit by hand.
- **A flipped name is cut by code points,** so it can end in half an emoji. Nineteen letters and a flag
  became nineteen letters, a lone "🇫" and " (flipped)".

### What's called proved

README.md said that a flip is proved to change no result and save no game, and much the same of a link.
In a scratch copy, own.stet was changed so that every flip or link wiped that oasis's result and dropped
its kept game, and `stet prove` still passed. The committed code does neither. README.md now says which
part is only tested, so the ticket's "Flipping never changes a result or a kept game" rests on tests.

## 2027-01-09, at 490d230

A second review of the same code, which looked where the first didn't. Its four bugs weren't tried
again, and what README.md calls proved wasn't checked.

**Tried,** on the built site in headless Chromium:

- Storage that fills and then has room again, with one tab and with two. Storage that's cleared from
  another tab. Back and Forward, and a page that comes back from the browser's cache.
- Links with a query, a doubled slash, stray characters or 500,000 letters, and a bad one over a dialog.
- Drawing odd shores, typing a name by an input method, double clicks in the maker, and a try of 63 weeks.
- Taps on the edges and corners of squares, a pen, Caps Lock and modifier keys, and arrows in dialogs.
- High contrast, and 156 window sizes with five pairs of rivals and the widest name.
- Eight hints on seven of the twelve, after one to three moves. The slowest took 2.6 seconds.
- 4,638 random clicks, taps, keys, links and reloads in two tabs, with the picture moving. Nothing
  panicked, and no result of the twelve was lost.

To *fill storage* below, put text under some other key of localStorage until no more fits, and wait
a few seconds. To *free* it, remove that key.

### Bugs, worst first

**1. After one failed save, a tab can stop saving results or the draft, though there's room again.**

- Input: in tab A, fill storage, win oasis 1 by F4, and dismiss "Your changes couldn't be saved on this
  device." Free storage. In tab B, win oasis 2 by D5 D4, and close it. In tab A, win oasis 3 by C2 E4
  and oasis 4 by C6 B4 G4, and reload.
- Right: oases 3 and 4 keep their stars. README.md says that the browser keeps your best results, and
  there was room for them. Without tab B, the next win is saved, and oasis 1's with it.
- Seen: both wins show three stars and a best, with no new warning, and after the reload only oasis 2
  has a result. Before the reload, tab A never shows oasis 2's stars.
- The draft does the same. Lay water at A1 in tab A while storage is full, dismiss the warning, and free
  it. Lay K8 in tab B, and then B1 and C1 in tab A. Tab A shows A1, B1 and C1 with no new warning, and
  after a reload only K8. README.md says that the draft outlasts a reload and is the same in every tab.

**2. In high contrast, a win or an oasis shows three stars whatever it has earned.**

- Input: turn on forced colors, as Windows's contrast themes do. It was emulated here, light and dark.
  In a fresh browser, win oasis 1 by C3 J5 I2 F4.
- Right: one star for that win, which is three weeks over par, and none for the other eleven.
- Seen: three solid stars beside "Peace in 4 weeks", and three under each of the eleven that were never
  played. Only the button of the oasis that's showing is right. So the player can't see which are won.

**3. A removed oasis's game can come back.**

- Input: open Twin Pools's link in tab A, fill storage, and dry G4 F4. Remove the oasis in tab B, and
  free storage. Tab A goes to oasis 1, as it should. Open the link again in tab A.
- Right: week 0. README.md and the question both say that its game is removed with it.
- Seen: "This is week 2, when F4 dried."

**4. A won try can ask to be won, and Redo's win doesn't list it.**

- Input: draw Twin Pools, try it, and win by E4 E5. Remove it in My oases, and close the list. Press
  Undo, and then Redo.
- Right: README.md says that winning puts the oasis in My oases. So either the win lists it, or the page
  doesn't show it as won.
- Seen: "Peace in 2 weeks" and "Win this try to put your draft in My oases." show together, before Undo
  and after Redo, with no par, no Share and nothing listed. Undo and then a click on E5 does list it.

**5. The line says "a elephant".**

- Input: on a clear board, draw shallow water at C4, D4 and E4, elephants at C3 and D3, and a rhino at
  E3. Try it, and point at C4.
- Right: "an elephant".
- Seen: "If C4 dries, a elephant steps to C4." The week's report has it too.

### For the owner to decide

- **A pen dries a square at its first tap,** though README.md says "On a touch screen, tap once to look
  and again to dry." So a pen that can't hover gets no forecast. It was an emulated pen, on C3 of oasis 1.
- **Typing the draft's name in one tab ends Undo in another.** Copy oasis 12 and press Clear in tab A,
  and type one letter of the name in tab B. Tab A still says "The board is clear. Undo brings it back.",
  but it doesn't. README.md allows that after "another tab's change", yet the board wasn't changed.
- **Alt and Left doesn't go back while a square has the focus,** which it has after any click on the
  board. It moves to the next square. README.md leaves that key to the browser only off the board.
