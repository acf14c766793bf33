# Reviews

## 2027-01-09, at 72cc6fe

**Tried,** on the built site in headless Chromium, by mouse, keys and touch:

- Sixty random oases, each opened by a link, played to a win and flipped, most with a reload midway.
  Every square after each of 1,014 moves, each mirror image and each flipped par agreed with a model
  that was written afresh from README.md's rules.
- All twelve, won at par by following their hints. Water at the rim. Both phone sizes, with a forecast
  of eight moves.
- Two tabs, full storage, blocked storage, removing and flipping again, double clicks and taps, keys
  behind a dialog, and names that are odd, empty or too long.

No move, par or result was wrong, and nothing panicked. *Twin Pools* below is the one in TICKET.md.

### Bugs, worst first

**1. Flip, Play and a link can pass over a kept game, and the next move then destroys it.**

- Input: list Twin Pools with the way G4 F4 E4 D4 E5, and flip it in tab A. In tab B, flip it too, dry
  E4 F4 G4, and close the tab. In tab A, open My oases and press Flip on Twin Pools again.
- Right: "Twin Pools (flipped)" at week 3. The ticket and README.md say that a mirror image that's
  listed already is shown with its kept game, and README.md says that tabs share their games.
- Seen: week 0, while the saved game is still "E4 F4 G4". Play on its row shows week 0 too. After
  drying E4 and a reload it's at week 1, and the three weeks are gone, with no warning. A link does the
  same: open Twin Pools's link in two tabs, dry G4 F4 E4 in the second, and open it again in the first,
  which shows week 0. "The last save wins" allows the overwriting, but not showing week 0 to a player
  who has just asked for that oasis.

**2. A hint on a crowded oasis takes minutes.**

- Input: draw this, in the notation of rules/maps.stet, press "Try it", and then Hint.

      f  ~  ~  Ev ~  ~  f  ~  Rv ~  f
      ~  Z> ~  ~  ~  ~  .  ~  ~  ~  ~
      ~  ~  ~  ~  L> ~  ~  ~  ~  .  f
      f  ~  .  ~  ~  =  =  Hv ~  ~  ~
      A> ~  ~  ~  ~  .  ~  ~  f  ~  L<
      ~  ~  f  Z^ ~  ~  ~  ~  .  ~  ~
      ~  A> ~  ~  ~  ~  H^ ~  ~  ~  f
      f  ~  ~  f  E^ ~  f  ~  f  R^ f

- Right: an answer in seconds. The board is within the maker's limits, and README.md gives 20 seconds
  for a crowded board that's nearly all shore.
- Seen: "Looking for a way…" for 110 seconds in one run and 165 in another, with 250 MB or more of
  heap, and then "There's no way to peace within 4 weeks from here." That was with no GPU. Another
  crowded board took 10 seconds in the same browser.

**3. A try that's stuck from the start doesn't say so.**

- Input: on a clear board, draw shallow water at E4, a zebra at D4 and a lion at F4. Press "Try it".
- Right: the line says that no square can dry. README.md promises that in a week where rivals still
  quarrel and no square can dry, and the ticket that asked for it says "however it was reached".
- Seen: "Choose a square at the water's edge to dry.", though E4 is refused and there's no other water.
  With more water at B6, drying that reaches the same dead end in week 1, and the line does say so.

**4. A link is accepted though its name breaks the rule.** This takes a link that's made by hand.

- Input: a link to Twin Pools with the way E4 E5 and a right check sum, whose name is three spaces.
- Right: it's refused. README.md says that a name has 1 to 30 characters without any spaces round it,
  and that a link which breaks such a rule is refused. An empty name is, and so is one of 31.
- Seen: it's accepted, and shows for play under a blank title. The name " pad " is accepted as it is too.

### For the owner to decide

README.md names each of these gaps. They were tried, and could hurt a player.

- **Flip often doesn't list the mirror image,** though the ticket says that the player needn't win it
  first. That's README.md's open question. It happened for 10 of the 60 random oases, and for a copy of
  oasis 3 with the way C2 E4. The try that opens has no par, and isn't kept. After H2 H3 there, a second
  press of Flip went back to week 0 with nothing to undo, and a reload left it for oasis 1.
- **One spoiled result hides all twelve.** With all won, and one result then edited to 0, a reload
  opened oasis 1 with no best. It takes an edit by hand.
- **A flipped name is cut by code points,** so it can end in half an emoji. Nineteen letters and a flag
  became nineteen letters, a lone "🇫" and " (flipped)".

### What's called proved

README.md said that a flip is proved to change no result and save no game, and much the same of a link.
In a scratch copy, own.stet was changed so that every flip or link wiped that oasis's result and dropped
its kept game, and `stet prove` still passed. The committed code does neither. README.md now says which
part is only tested, so the ticket's "Flipping never changes a result or a kept game" rests on tests.
