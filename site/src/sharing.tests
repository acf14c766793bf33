import test_tabs { BrowserTab, css, role }
import ./helpers {
  copy_into_draft, draw, draw_twin_pools, dry_in_turn, features, from_list, go_to_level, hint_from,
  link_with, listed, open_game, play_on, share_win, shared_link, standing, tally, try_out,
  twin_pools_features, verdict,
}

with test_tabs

const refusal = "That link doesn't hold an oasis that can be won."

test "Ann and Ben send each other Twin Pools, and keep their own results and games" {
  set_time_limit(3m)
  ann = open_game()
  draw_twin_pools(ann)
  try_out(ann, "G4 F4 E4 D4 E5")
  anns = share_win(ann)
  from_list(ann, "Play Twin Pools")
  dry_in_turn(ann, "G4")

  ben = open_game(address: anns, browser: "ben")
  expect standing(ben) == "Twin Pools, week 0, par 5, best –"
  expect features(ben) == twin_pools_features and listed(ben) == ["Twin Pools, Par 5, 0 stars"]
  dry_in_turn(ben, "E4")
  hint = hint_from(ben)
  expect ["D5", "E5", "F5"].any(name => hint == "Dry {name}, and there will be peace.")
  dry_in_turn(ben, "E5")
  expect standing(ben) == "Twin Pools, week 2, par 2, best 2"
  ben.visit(anns)
  expect standing(ben) == "Twin Pools, week 2, par 2, best 2"
  expect listed(ben) == ["Twin Pools, Par 2, 3 stars"]
  from_list(ben, "Share Twin Pools")
  bens = shared_link(ben)

  ann.visit(bens)
  expect standing(ann) == "Twin Pools, week 1, par 2, best 5"
  expect features(ann).has("G4, dried mud") and listed(ann) == ["Twin Pools, Par 2, 1 star"]
  from_list(ann, "Remove Twin Pools")
  ann.click("Remove")
  ann.reload()
  expect listed(ann).is_empty()
  ann.visit(bens)
  expect standing(ann) == "Twin Pools, week 0, par 2, best –"
}

fn win_split_rock_copy(tab: BrowserTab) {
  dry_in_turn(tab, "D4 C4")
  zebras = features(tab).filter(it => it.contains("zebra"))
  expect zebras.map(it => "{it[..2]}") == ["C4", "B5"]
  dry_in_turn(tab, "G4 D5")
  expect verdict(tab) == ["Peace in 4 weeks", "No shorter way is known."]
  expect standing(tab) == "Split Rock, week 4, par 4, best 4"
}

test "an oasis with a level's name is separate from it, and plays the same from its link" {
  set_time_limit(3m)
  tab = open_game(address: link_with("E4 E5"))
  play_on(tab, 5, "I5 F4 G4")
  tab.click("Start over")
  dry_in_turn(tab, "I5")
  copy_into_draft(tab, "Twin Pools", "Split Rock")
  draw(tab, "Zebra", "C3")
  expect features(tab)[0] == "C3, sand, zebra facing south"
  tab.click("Try it")
  win_split_rock_copy(tab)
  link = share_win(tab)
  expect listed(tab) == ["Split Rock, Par 4, 3 stars", "Twin Pools, Par 2, 0 stars"]
  go_to_level(tab, 5)
  expect standing(tab) == "Split Rock, week 1, par 3, best 3"
  win_split_rock_copy(open_game(address: link, browser: "other"))
}

test "a bad link is refused, and the page opens as usual with nothing added" {
  set_time_limit(3m)
  good = link_with("E4 E5")
  bad = each(
    good[..8 + (good.size - 8) / 2],
    link_with("E4"),
    link_with("E4 E4 E5"),
    link_with("E4 E5 G4"),
    "/#oasis=",
    "/#oasis=%E0%A4%",
  )
  tab = open_game(address: link_with("G4 F4 E4 D4 E5"))
  play_on(tab, 5, "I5")
  expect not tab.is_visible(refusal)

  // It's the same in a tab that's playing, and in a new one.
  tab.visit(bad)
  for opened in [tab, open_game(address: bad)] {
    expect opened.is_visible(refusal) and standing(opened) == "Split Rock, week 1, par 3, best –"
    expect listed(opened) == ["Twin Pools, Par 5, 0 stars"]
  }

  tab.reload()
  expect not tab.is_visible(refusal)
}

test "a link is refused if its name has spaces round it, but not for those inside" {
  set_time_limit(2m)
  for name in ["   ", " pad ", "pad ", " pad"] {
    tab = open_game(address: link_with("G4 F4 E4 D4 E5", name: name))
    expect tab.is_visible(refusal) and listed(tab).is_empty()
    tab.close()
  }

  opened = open_game(address: link_with("G4 F4 E4 D4 E5", name: "Twin  Pools"))
  expect tally(opened) == ["0", "5", "–"] and not opened.is_visible(refusal)
  from_list(opened, css(".actions button", text: "Share"))
  expect shared_link(opened) == link_with("G4 F4 E4 D4 E5", name: "Twin  Pools")
}

test "a name comes through its link just as it is, and shows as plain text" {
  set_time_limit(2m)
  name = "<b>Zoë's</b> #1 & 100%?"
  tab = open_game()
  copy_into_draft(tab, "1. The Narrow Neck", name)
  try_out(tab, "F4")
  link = share_win(tab)
  other = open_game(address: link, browser: "other")
  expect standing(other) == "{name}, week 0, par 1, best –" and other.count(css(".intro b")) == 0
  expect listed(other) == ["{name}, Par 1, 0 stars"]
}

test "a link shows its oasis whatever the tab was doing, under the name that it came by first" {
  set_time_limit(2m)
  tab = open_game(address: link_with("E4 E5"))
  play_on(tab, 1, "H2")
  for button in each(
    ["How to play"],
    ["Make an oasis", "Copy…"],
    ["My oases", "Share Twin Pools"],
  ) {
    tab.click(button)
  }

  tab.visit(link_with("F4 F5", name: "Renamed"))
  expect standing(tab) == "Twin Pools, week 0, par 2, best –" and not tab.is_visible(role(:dialog))
  expect hint_from(tab) == "Dry E4. Peace is 2 weeks away."

  // With no game to go back to, a reload opens the first level that's still to win.
  tab.reload()
  expect standing(tab) == "The Narrow Neck, week 1, par 1, best –"
}

test "a link keeps the page's own address, and other fragments are left alone" {
  tab = open_game(address: "/?from=ann#top")
  expect tab.address() == "/?from=ann#top" and not tab.is_visible(refusal)
  tab.visit("/?from=ann{link_with("E4 E5")[1..]}")
  expect tab.address() == "/?from=ann"
  from_list(tab, "Share Twin Pools")
  expect shared_link(tab) == "/?from=ann{link_with("E4 E5")[1..]}"
}

test "a link to the oasis that's showing loses nothing, and can be opened again once it's removed" {
  set_time_limit(2m)
  link = link_with("E4 E5")
  tab = open_game(address: link)
  dry_in_turn(tab, "G4 F4")
  tab.click("Undo")
  tab.visit(link)
  expect standing(tab) == "Twin Pools, week 1, par 2, best –" and tab.is_enabled("Redo")
  from_list(tab, "Remove Twin Pools")
  tab.click("Remove")
  tab.visit(link)
  expect standing(tab) == "Twin Pools, week 0, par 2, best –"
}

test "a link that comes while the page asks about a removal removes nothing" {
  tab = open_game(address: link_with("E4 E5"))
  from_list(tab, "Remove Twin Pools")
  tab.visit(link_with("E4 E5"))
  expect not tab.is_visible(role(:dialog)) and listed(tab) == ["Twin Pools, Par 2, 0 stars"]
}
