import unicode
import ./challenge { challenge_of }
import ./flipping { flip_challenge }
import ./grid { at, squares_at }
import ./levels { levels }
import ./plan { twin_pools }

// A code with a good check sum, for parts that needn't keep the rules.
pub fn forged(tiles: [Tile], way: Str, name: Str = "Twin Pools") -> Text {
  sealed(tiles.map(byte_of) + squares_at(way).map(it => u8(it)) + [end_of_way] + name.bytes)
}

fn twin_pools_challenge() -> Challenge { challenge_of("Twin Pools", twin_pools(), "E4 E5") }

test "a code that has been shared still means what it did" {
  code = "mDSPzgAAAAAAAAAAAAAAAAAAAAAAAAAAAAAAAAAAAAAAAAAAAAAUBQMDAwMAAAAAAAADBA"
    + "MDBRoAAAAAAAAAAAAAAAAAAAAAAAAAAAAAAAAAAAAAAAAAAAAAAAAlMP9Ud2luIFBvb2xz"
  expect unpack(code) == some(twin_pools_challenge()) and pack(twin_pools_challenge()) == code
  expect Species.all.map(it => byte_of(:animal(it, :north))) == [7, 11, 15, 19, 23, 27, 31, 35]
  expect Species.all.map(it => "{it.letter}").join("") == "ERGZLWHA"
  expect Direction.all == [:north, :east, :south, :west]
}

test "a copy of each level comes through its code, under any name" {
  level = levels[each(0..levels.size)]
  name = each("a  b", "<b>Zoë's</b> #1 & 100%?", "🦓".repeat(30), "ÿ\n\u{0}")
  design = Design.of(name, Plan.copied_from(level.start))
  challenge = Challenge.of(design, level.way) else panic("a level's way wins its copy")
  expect unpack(pack(challenge)) == some(challenge)
}

test "a code is refused if it's cut short, added to, or has any one letter changed" {
  code = pack(twin_pools_challenge())
  for end in 0..code.size {
    expect unpack(code[..end]) is none
    for letter in "AB_z%".chars {
      changed = "{code[..end]}{letter}{code[end + 1..]}"
      expect changed == code or unpack(changed) is none
    }
  }

  expect unpack(code + each("A", "AAAA", "=")) is none
}

test "a code is refused if its way or its name breaks a rule" {
  tiles = twin_pools().tiles
  expect unpack(forged(tiles, "E4 E5")) == some(twin_pools_challenge())
  expect unpack(forged(tiles, each("", "E4", "E4 E4 E5", "E4 E5 G4"))) is none
  expect unpack(forged(tiles, "E4 E5", name: each("", "x".repeat(31)))) is none
}

test "a code is refused if its way has no end or leaves the board, or its name isn't text" {
  tail: List<u8> = each([37, 48, 'x'], [37, 48, 88, 255, 'x'], [37, 48, 255, 0xc3])
  expect unpack(sealed(bytes_of(twin_pools()) + tail)) is none
}

test "a code is refused if its board breaks a rule" {
  var tiles = twin_pools().tiles
  tiles[at("K8")] = each(Tile.animal(:warthog, :north), Tile.water(false, true))
  expect unpack(forged(tiles, "E4 E5")) is none
}

test "a code holds up to twelve fish and twelve animals" {
  (more_fish, more_animals) = each((11, 10), (12, 10), (11, 11))
  var tiles = twin_pools().tiles
  for index in 0..22 { tiles[66 + index] = :water(true, index < more_fish) }
  for index in 0..more_animals { tiles[55 + index] = :animal(:warthog, :south) }
  is_allowed = (more_fish, more_animals) == (11, 10)
  expect (unpack(forged(tiles, "E4 E5")) is not none) == is_allowed
}

test "no byte in any place makes a code panic, or read as anything but what it holds" (
  place: u8,
  byte: u8,
) {
  var contents = bytes_of(twin_pools()) + [37, 48, 255, 'x']
  contents[Int(place) % contents.size] = byte
  code = sealed(contents)
  if unpack(code) is some(challenge) { expect pack(challenge) == code }
}

// Spaces of each kind, and characters that only look like them.
const name_parts: List<Text> = [
  "a",
  "🦓",
  "Eleven long",
  " ",
  "\t",
  "\n",
  "\u{a0}",
  "\u{3000}",
  "\u{feff}",
  "\u{200b}",
  "\u{0}",
]

test "a code opens just when its name is one that the maker gives, and so does its flip's" (
  picks: List<u8>,
) {
  typed = picks.map(pick => name_parts[Int(pick) % name_parts.size]).join("")
  name = each(typed, Text(unicode.trim(typed)))
  opened = unpack(forged(twin_pools().tiles, "E4 E5", name: name))
  expect (opened is not none) == (name == unicode.trim(typed) and 1 <= name.char_count() <= 30)
  if opened is some(challenge) {
    flipped = flip_challenge(challenge) else panic("the flipped way wins")
    expect unpack(pack(flipped)) == some(flipped)
  }
}
