// The code that a link holds. It's base64 of these bytes:
//
//     a check sum of the rest, in four bytes
//     a byte for each square's tile, by rows
//     a byte for each square of the way, and then `end_of_way`
//     the name, in UTF-8
//
// Links that have been shared have to go on working, so none of this can change.
import codec
import crc { crc32 }
import ./animals { Species }
import ./challenge { Challenge }
import ./design { Design }
import ./grid { Direction, Square, square_count }
import ./plan { Plan, Tile }

const end_of_way: u8 = 255
const first_animal = 7

fn byte_of(tile: Tile) -> u8 {
  claim tile_of(result) == some(tile)

  match tile {
    :sand => 0
    :rock => 1
    :palm => 2
    :water(false, has_fish) => if has_fish { 4 } else { 3 }
    :water(true, has_fish) => if has_fish { 6 } else { 5 }
    :animal(species, facing) => u8(first_animal + Int(species) * 4 + Int(facing))
  }
}

fn tile_of(byte: u8) -> Tile? {
  match byte {
    0 => :sand
    1 => :rock
    2 => :palm
    3..=6 => :water(byte >= 5, byte % 2 == 0)
    else => {
      kind = Int(byte) - first_animal
      :animal(try Species.all.get(kind / 4), Direction.all[kind % 4])
    }
  }
}

fn bytes_of(plan: Plan) -> List<u8> {
  claim result.size == square_count and plan_from(result) == some(plan)

  plan.tiles.map(byte_of)
}

fn plan_from(bytes: [u8]) -> Plan? {
  require bytes.size == square_count

  var tiles = [Tile.sand; square_count]
  for square, byte in bytes { tiles[square] = try tile_of(byte) }
  Plan.of(tiles)
}

// A name for an oasis that no other has.
pub fn id_of(plan: Plan) -> Text { codec.base64_url(bytes_of(plan)) }

pub proof fn ids_differ(a: Plan, b: Plan) { claim (id_of(a) == id_of(b)) == (a == b) }

pub fn pack(challenge: Challenge) -> Text {
  claim unpack(result) == some(challenge)

  design = challenge.design
  way = challenge.way.map(square => u8(square))
  contents = bytes_of(design.plan) + way + [end_of_way] + design.name.bytes
  var bytes = List<u8>()
  bytes.put_be32(crc32(0, contents))
  codec.base64_url(bytes + contents)
}

// The check sum stops a damaged link from passing for some other oasis.
pub fn unpack(code: Str) -> Challenge? {
  bytes = try codec.from_base64_exact(code, codec.base64_url_safe)
  if bytes.size < 4 + square_count or bytes.be32(0) != some(crc32(0, bytes[4..])) { return none }
  plan = try plan_from(bytes[4..4 + square_count])
  (way_bytes, some(name)) = bytes[4 + square_count..].cut(end_of_way) else return none
  design = Design.of(try name.utf8(), plan) catch _ { return none }
  var way = List<Square>()
  for byte in way_bytes { way.push(try Square.of(byte)) }
  Challenge.of(design, way)
}
