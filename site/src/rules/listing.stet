// One entry of My oases, how news of the same oasis changes it, and how it's saved.
import json { Json }
import ./challenge { Challenge }
import ./design { Design }
import ./packing { board_id, pack, unpack }
import ./plan { Plan }
import ./play { Play }

// `best` is the player's result. The newer of two has the higher `number`.
pub type Listing {
  pub readonly challenge: Challenge,
  pub readonly best: Int?,
  pub readonly number: Int,
}
  // A win that beats par becomes the known way.
  claim if @best is some(best) { best >= @challenge.way.size }

pub fn Listing.received(challenge: Challenge, number: Int) -> Listing {
  claim result.challenge == challenge and result.best is none

  Listing { challenge, best: none, number }
}

// Nobody is given a result that they haven't played for.
pub fn Listing.won(design: Design, play: Play, number: Int) -> Listing? {
  claim (result is not none)
    == (play.start == design.start and Challenge.of(design, play.dried) is not none)
  claim if result is some(listing) {
    listing.challenge.design == design
      and listing.challenge.way == play.dried
      and listing.best == some(play.dried.size)
  }

  if play.start != design.start { return none }
  Listing { challenge: try Challenge.of(design, play.dried), best: play.weeks(), number }
}

pub fn Listing.design(self) -> Design { @challenge.design }

pub fn Listing.plan(self) -> Plan { @challenge.design.plan }

// It keeps its first name and its place, and takes the shorter way and the better result.
pub fn merged(listed: Listing?, news: Listing) -> Listing {
  require if listed is some(first) { first.plan() == news.plan() }
  claim match listed {
    none => result == news
    some(first) => result.design() == first.design()
      and result.number == first.number
      and result.challenge.way
        == (if news.challenge.par() < first.challenge.par() { news } else { first }).challenge.way
      and result.best == match (first.best, news.best) {
        (some(a), some(b)) => some(min(a, b))
        (best, none) | (none, best) => best
      }
  }

  // A link has no result, so it can't give, take or change one.
  claim if news.best is none { result.best == listed?.best }

  first = listed else return news
  best = [first.best, news.best].filter_map(it => it).min()
  Listing { challenge: first.challenge.improved_by(news.challenge), best, number: first.number }
}

pub const listing_prefix = "oasis/"

// What an entry is saved under. Each has a key of its own, so that neither a spoiled one nor
// another tab's save can harm the rest.
pub fn listing_key(plan: Plan) -> Text { "{listing_prefix}{board_id(plan)}" }

pub proof fn keys_differ(a: Plan, b: Plan) { claim (listing_key(a) == listing_key(b)) == (a == b) }

data Saved { code: Text, best: Int?, number: Int }
Saved is Json { is_saved = true }

pub fn Listing.text_to_save(self) -> Text {
  json.encode(Saved { code: pack(@challenge), best: @best, number: @number })
}

// Returns none if it's spoiled, or belongs under some other key.
pub fn Listing.read(key: Str, text: Str) -> Listing? {
  claim if result is some(listing) { listing_key(listing.plan()) == key }

  saved = try json.try_decode<Saved>(text)
  challenge = try unpack(saved.code)
  if listing_key(challenge.design.plan) != key { return none }
  if saved.best is some(best) and best < challenge.par() { return none }
  Listing { challenge, best: saved.best, number: saved.number }
}
