// The code that a link holds. It's base64 of these bytes:
//
//     a check sum of the rest, in four bytes
//     a byte for each square's tile, by rows
//     a byte for each square of the way, and then `end_of_way`
//     the name, in UTF-8
//
// Links that have been shared have to go on working, so none of this can change.
import codec
import crc { crc32 }
import ./animals { Species }
import ./challenge { Challenge }
import ./design { Design }
import ./grid { Direction, Square, square_count }
import ./plan { Plan, Tile }

const end_of_way: u8 = 255
const first_animal = 7

fn byte_of(tile: Tile) -> u8 {
  claim tile_of(result) == some(tile)

  match tile {
    :sand => 0
    :rock => 1
    :palm => 2
    :water(false, has_fish) => if has_fish { 4 } else { 3 }
    :water(true, has_fish) => if has_fish { 6 } else { 5 }
    :animal(species, facing) => u8(first_animal + Int(species) * 4 + Int(facing))
  }
}

fn tile_of(byte: u8) -> Tile? {
  match byte {
    0 => :sand
    1 => :rock
    2 => :palm
    3..=6 => :water(byte >= 5, byte % 2 == 0)
    else => {
      kind = Int(byte) - first_animal
      :animal(try Species.all.get(kind / 4), Direction.all[kind % 4])
    }
  }
}

fn bytes_of(plan: Plan) -> List<u8> {
  claim result.size == square_count and plan_from(result) == some(plan)

  plan.tiles.map(byte_of)
}

fn plan_from(bytes: [u8]) -> Plan? {
  require bytes.size == square_count
  claim every plan: Plan {
    if (every square: Square { tile_of(bytes[square]) == some(plan.tiles[square]) }) {
      result == some(plan)
    }
  }

  var tiles = [Tile.sand; square_count]
  for square, byte in bytes { tiles[square] = try tile_of(byte) }
  Plan.of(tiles)
}

// Tells a drawn board from every other, whatever its oasis is named. Storage keys are made from it.
pub fn board_id(plan: Plan) -> Text { codec.base64_url(bytes_of(plan)) }

pub proof fn ids_differ(a: Plan, b: Plan) { claim (board_id(a) == board_id(b)) == (a == b) }

pub fn pack(challenge: Challenge) -> Text {
  claim unpack(result) == some(challenge)

  sealed(contents_of(challenge))
}

pub fn unpack(code: Str) -> Challenge? {
  claim never panics

  challenge_from(try unsealed(code))
}

// The check sum stops a damaged link from passing for some other oasis.
fn sealed(contents: [u8]) -> Text {
  claim unsealed(result) is some(back) and back == contents

  var bytes = List<u8>()
  bytes.put_be32(crc32(0, contents))
  bytes.extend(contents)
  codec.base64_url(bytes)
}

fn unsealed(code: Str) -> List<u8>? {
  bytes = try codec.from_base64_exact(code, codec.base64_url_safe)
  sum = try bytes.be32(0)
  if sum == crc32(0, bytes[4..]) { bytes[4..].list() } else { none }
}

fn contents_of(challenge: Challenge) -> List<u8> {
  claim challenge_from(result) == some(challenge)

  design = challenge.design
  prove Design.of(design.name, design.plan) returns again and again == design
  concat([bytes_of(design.plan), bytes_of_way(challenge.way), [end_of_way], design.name.bytes])
}

fn challenge_from(contents: [u8]) -> Challenge? {
  claim never panics

  if contents.size < square_count { return none }
  plan = try plan_from(contents[..square_count])
  (way, some(name)) = contents[square_count..].cut(end_of_way) else return none
  design = Design.of(try name.utf8(), plan) catch _ { return none }
  Challenge.of(design, try way_from(way))
}

fn bytes_of_way(way: [Square]) -> List<u8> {
  claim not result.has(end_of_way) and way_from(result) is some(back) and back == way

  way.map(square => u8(square))
}

fn way_from(bytes: [u8]) -> List<Square>? {
  if bytes.any(byte => byte >= square_count) { return none }
  bytes.map(byte => Square(byte))
}
