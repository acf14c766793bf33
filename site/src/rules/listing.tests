import ./challenge { challenge_of }
import ./grid { Square, squares_at }
import ./packing { forged }
import ./plan { twin_pools }
import ./play { played }
import ./tools { drawn }

// Ways to win Twin Pools, of which two take two weeks.
const ways: List<Text> = ["E4 E5", "F4 F5", "F4 E4 E5", "G4 F4 E4 D4 E5"]

fn news_of(name: Str, way: Str, is_win: Bool, number: Int = 1) -> Listing {
  challenge = challenge_of(name, twin_pools(), way)
  if not is_win { return Listing.received(challenge, number) }
  play = played(challenge.design.start, way)
  Listing.won(challenge.design, play, number) else panic("{way} wins")
}

test "after any wins and links, it has the first name, the first shortest way and the best win" (
  events: List<(u8, Bool)>,
) {
  var listing: Listing? = none, heard = List<List<Square>>(), wins = List<Int>()
  for number, (pick, is_win) in events {
    way = ways[Int(pick) % ways.size]
    heard.push(squares_at(way))
    if is_win { wins.push(squares_at(way).size) }
    next = merged(listing, news_of("Name {number}", way, is_win, number: number))
    expect next.design().name == "Name 0" and next.number == 0 and next.best == wins.min()
    expect some(next.challenge.way) == heard.sorted_by(it => it.size).first()
    listing = Listing.read(listing_key(twin_pools()), next.text_to_save())
    expect listing == some(next)
  }
}

test "there's no result for a game that isn't won, or for a win of another oasis" {
  design = Design.of("Twin Pools", twin_pools())
  other = Design.of("Twin Pools", drawn(twin_pools(), :rock, "A1"))
  expect Listing.won(design, played(design.start, each("", "E4")), 1) is none
  expect Listing.won(design, played(other.start, "E4 E5"), 1) is none
}

test "a saved oasis is dropped if it's spoiled, beats its own par, or is under another's key" {
  (key, text) = (listing_key(twin_pools()), news_of("Twin Pools", "E4 E5", true).text_to_save())
  spoiled = each("", "null", text[..80], text.replace("AAAA", "AAAB"), text.replace(":2,", ":1,"))
  expect Listing.read(key, text) is not none and Listing.read(key, spoiled) is none
  expect Listing.read(listing_key(drawn(twin_pools(), :rock, "A1")), text) is none
}

test "a saved oasis is spoiled if its name has spaces round it" {
  name = each("pad", "   ", " pad ", "pad ", " pad")
  saved = Saved { code: forged(twin_pools().tiles, "E4 E5", name: name), best: 2, number: 1 }
  expect (Listing.read(listing_key(twin_pools()), json.encode(saved)) is none) == (name != "pad")
}
