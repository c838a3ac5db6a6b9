// The street grid. Buses stop at corners, and children walk between them a lot at a time.
import json { Json }

pub const last_avenue = 10
pub const last_street = 8
pub const lots_per_block = 4

// Avenues are counted from the west, and streets from the north.
pub type Avenue = Int where 0 <= it <= last_avenue
pub type Street = Int where 0 <= it <= last_street

pub data Corner { street: Street, avenue: Avenue }
pub Corner is Ordered
pub Corner is Json

// A place in town, in lots east and south of its northwest corner.
pub data Spot { x: Int, y: Int }
pub Spot is Json

pub fn corner(avenue: Avenue, street: Street) -> Corner { Corner { street, avenue } }

pub fn spot(x: Int, y: Int) -> Spot { Spot { x, y } }

pub fn Corner.spot(self) -> Spot { spot(@avenue * lots_per_block, @street * lots_per_block) }

pub fn Corner.blocks_to(self, other: Corner) -> Int {
  (@avenue - other.avenue).abs() + (@street - other.street).abs()
}

pub fn Spot.is_on_road(self) -> Bool {
  0 <= @x <= last_avenue * lots_per_block
    and 0 <= @y <= last_street * lots_per_block
    and (@x % lots_per_block == 0 or @y % lots_per_block == 0)
}

pub spec fn are_adjacent(a: Spot, b: Spot) -> Bool { (a.x - b.x).abs() + (a.y - b.y).abs() == 1 }

pub fn Spot.neighbors(self) -> List<Spot> {
  claim every other: Spot { result.has(other) == are_adjacent(self, other) }

  [spot(@x, @y - 1), spot(@x, @y + 1), spot(@x - 1, @y), spot(@x + 1, @y)]
}

expect corner(1, 2).spot() == spot(4, 8)
expect corner(1, 5).blocks_to(corner(3, 2)) == 5
expect spot(5, 8).is_on_road() and spot(40, 31).is_on_road()
expect not spot(5, 9).is_on_road() and not spot(41, 0).is_on_road() and not spot(0, -1).is_on_road()
