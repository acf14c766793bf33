// Two tabs win, draw and change the sound at random, and some of their saves find storage full.
import json
import random
import test_tabs { BrowserTab }
import ./helpers { draw, dry_in_turn, features, from_list, go_to_level, link_with, open_game }
import ./rules/grid { Square, name_of }
import ./rules/listing { Listing, listing_key }
import ./rules/plan { twin_pools }
import ./rules/scores { Scores }

with test_tabs

// Each is an oasis's number, or none for Twin Pools, with its name and a way to win it.
const wins: List<(Int?, Text, Text)> = [
  (1, "The Narrow Neck", "H2 I2 F4"), (1, "The Narrow Neck", "H2 F4"), (1, "The Narrow Neck", "F4"),
  (2, "A Turn of the Head", "D5 D4"), (3, "Make Way", "C2 E4"), (4, "Slow Swimmers", "C6 B4 G4"),
  (none, "Twin Pools", "F4 E4 E5"), (none, "Twin Pools", "E4 E5"),
]

fn stored_results(tab: BrowserTab) -> Map<Text, Int> {
  scores = tab.stored(:local, "scores").map(it => json.decode<Scores>(it)) else Scores()
  var results = Map<Text, Int>()
  for name, weeks in scores.best { results[name] = weeks }
  key = listing_key(twin_pools())
  if Listing.read(key, tab.stored(:local, key) else "")?.best is some(weeks) {
    results["Twin Pools"] = weeks
  }

  results
}

fn keep_better(edit results: Map<Text, Int>, name: Str, weeks: Int) {
  results[name] = min(weeks, results.get(name) else weeks)
}

fn start_over_on(tab: BrowserTab, number: Int?) {
  if number is some(it) { go_to_level(tab, it) } else { from_list(tab, "Play Twin Pools") }
  tab.press("r")
}

test "after any move with room to save, what's saved has the best of that tab's wins too" {
  set_time_limit(5m)
  var rng = random.new(u32(each(1, 2, 3)))
  tabs = [open_game(address: link_with("E4 E5")), open_game()]
  var won = [Map<Text, Int>(), Map<Text, Int>()], due = Map<Text, Int>()
  for _ in 0..12 {
    (who, is_full) = (rng.below(2), rng.below(3) == 0)
    tabs[who].set_storage_full(is_full)
    if rng.below(4) == 0 {
      start_over_on(tabs[who], 5)
      dry_in_turn(tabs[who], "I5")
    } else {
      (number, name, way) = wins[rng.below(wins.size)]
      start_over_on(tabs[who], number)
      dry_in_turn(tabs[who], way)
      keep_better(edit won[who], name, way.words().list().size)
    }

    if not is_full {
      for name, weeks in won[who] { keep_better(edit due, name, weeks) }
    }

    expect stored_results(tabs[who]) == due
  }
}

// The draft's name and board, and whether the sound is on.
fn settings_of(tab: BrowserTab) -> (Text, List<Text>, Text?) {
  (tab.value("Name"), features(tab), tab.attribute("Sound", "aria-pressed"))
}

test "after any change with room to save, the draft or the sound is saved just as it shows" {
  set_time_limit(5m)
  var rng = random.new(u32(each(1, 2)))
  (tabs, witness) = ([open_game(), open_game()], open_game())
  for tab in [tabs[0], tabs[1], witness] { tab.click("Make an oasis") }
  var due = settings_of(witness)
  for turn in 0..24 {
    (tab, is_full, change) = (tabs[rng.below(2)], rng.below(3) == 0, rng.below(6))
    tab.set_storage_full(is_full)
    match change {
      0 => tab.click("Sound")
      1 => tab.type("Name", "Draft {turn}")
      2 => tab.click("Clear")
      else => draw(tab, "Rock", name_of(Square(turn)))
    }

    (name, board, sound) = settings_of(tab)
    if not is_full {
      due = if change == 0 { (due.0, due.1, sound) } else { (name, board, due.2) }
    }

    expect settings_of(witness) == due
  }

  witness.reload()
  witness.click("Make an oasis")
  expect settings_of(witness) == due
}
