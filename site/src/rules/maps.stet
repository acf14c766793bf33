// Reads an oasis from a picture in text, which has a word for each square:
//
//     .  sand      ~  shallow water    f  a fish in shallow water
//     #  rock      =  deep water       F  a fish in deep water
//     T  palm      Z> an animal, by its species' letter, and then ^ > v or < for the way it faces
//
// The picture starts at the top left of the board, and any square that it leaves out is sand.
import ./animals { Animal, Species }
import ./grid { Direction, Square, columns, rows, square_count }
import ./oasis { Oasis }
import ./terrain { Ground }

pub fn read_map(map: Str) -> Oasis? {
  var terrain = [Ground.sand; square_count], animals = List<Animal>(), fish = List<Square>()
  for row, line in map.lines() {
    for column, word in line.words().list() {
      if row >= rows or column >= columns { return none }
      square = row * columns + column
      if ground_of(word) is some(ground) {
        terrain[square] = ground
      } else {
        animals.push(try animal_of(word, square))
      }

      if word is "f" | "F" { fish.push(square) }
    }
  }

  Oasis.of(terrain, animals, fish)
}

table ground_of(word: Str) -> Ground? {
  "."        => :sand
  "#"        => :rock
  "T"        => :palm
  "~" or "f" => :shallow
  "=" or "F" => :deep
  else       => none
}

table facing_of(arrow: u8) -> Direction? {
  '^'  => :north
  '>'  => :east
  'v'  => :south
  '<'  => :west
  else => none
}

fn animal_of(word: Str, square: Square) -> Animal? {
  [letter, arrow] = word.bytes else return none
  species = try Species.all.first_where(it => it.letter == Char(letter))
  Animal { species, square, facing: try facing_of(arrow) }
}
