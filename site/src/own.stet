// My oases: those that the player has made or received, as the browser keeps them.
import storage
import widgets/toasts
import ./rules/challenge { Challenge }
import ./rules/design { Design }
import ./rules/listing { Listing, listing_key, listing_prefix, merged }
import ./rules/plan { Plan }
import ./rules/play { Play }

var saved = read_all()
live other_tabs = storage.watch(listing_prefix, on.outside_change: @saved = read_all())

// What the browser wouldn't store is kept here, until the page is closed.
var unsaved = Map<Plan, Listing>()

pub live has_unsaved = not @unsaved.is_empty()

pub live newest_first = (@saved.keys() + @unsaved.keys().filter(plan => not @saved.has(plan)))
  .filter_map(plan => find(plan))
  .sorted_by(listing => listing.number)
  .reversed()

pub fn find(plan: Plan) -> Listing? {
  if @unsaved.get(plan) is some(news) { merged(@saved.get(plan), news) } else { @saved.get(plan) }
}

fn read(key: Str) -> Listing? { Listing.read(key, try Storage.get(:local, key)) }

fn read_all() -> Map<Plan, Listing> {
  keys = Storage.keys(:local).filter(key => key.starts_with(listing_prefix))
  Map.of(keys.filter_map(key => read(key)), listing => (listing.plan(), listing))
}

// If a number has been edited up to the limit, the later ones tie with it.
fn next_number() -> Int {
  newest = @newest_first.first()?.number else 0
  newest.checked_add(1) else newest
}

pub fn record(design: Design, play: Play) {
  add(Listing.won(design, play, next_number()) else panic("only a win is recorded"))
}

// Returns it as it's listed, which may be under an earlier name.
pub fn receive(challenge: Challenge) -> Listing {
  claim before add(news) { news.challenge == challenge and news.best is none }

  add(Listing.received(challenge, next_number()))
  find(challenge.design.plan) else panic("it has just been added")
}

fn add(news: Listing) {
  @unsaved[news.plan()] = merged(@unsaved.get(news.plan()), news)
  save_unsaved()
  if @unsaved.has(news.plan()) { warn_of_unsaved() }
}

// News stays in `unsaved` until there's room for it. saving.stet says when this is tried again.
pub fn save_unsaved() {
  for news in @unsaved.values() { save(news) }
}

// It's read afresh, in case this tab has missed another's save.
fn save(news: Listing) {
  claim before Storage.set(_, key, _) { key == listing_key(news.plan()) }

  stored = read(listing_key(news.plan()))
  listing = merged(stored, news)
  if stored == some(listing)
      or Storage.set(:local, listing_key(news.plan()), listing.text_to_save()) {
    @saved[news.plan()] = listing
    _ = @unsaved.swap_remove(news.plan())
  }
}

// Removing one makes room, which may be just what another was waiting for.
pub fn remove(plan: Plan) {
  erase(plan)
  _ = @unsaved.swap_remove(plan)
  save_unsaved()
}

fn erase(plan: Plan) {
  claim before Storage.set(_, key, value) { key == listing_key(plan) and value is none }

  if Storage.set(:local, listing_key(plan), none) {
    _ = @saved.swap_remove(plan)
  } else if @saved.has(plan) {
    toasts.show("This browser wouldn't remove that oasis.", kind: :error)
  }
}

pub fn warn_of_unsaved() {
  toasts.show("That couldn't be saved, so it lasts only until you leave the page.", kind: :error)
}
