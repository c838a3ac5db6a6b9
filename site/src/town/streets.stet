// The invented town's street names, and the hazards that cut across it.
import ../rules/grid { Corner, Spot, spot }

pub const street_names: List<Text> = [
  "Alder", "Birch", "Cedar", "Dogwood", "Elm", "Fir", "Ginkgo", "Hazel", "Ivy",
]

pub fn avenue_name(avenue: Int) -> Text {
  match avenue + 1 {
    1 => "1st"
    2 => "2nd"
    3 => "3rd"
    else => "{avenue + 1}th"
  }
}

pub fn corner_name(corner: Corner) -> Text {
  "{street_names[corner.street]} & {avenue_name(corner.avenue)}"
}

pub table Hazard | label: Str {
  creek          | "Mill Creek"
  railway        | "Railway"
  highway        | "Highway 9"
}

// A hazard runs east and south through the middles of blocks, so it never passes through a corner.
pub fn Hazard.bends(self) -> List<Spot> {
  match self {
    :creek => [spot(30, -2), spot(30, 10), spot(34, 10), spot(34, 14), spot(42, 14)]
    :railway => [spot(-2, 22), spot(42, 22)]
    :highway => [spot(10, -2), spot(10, 34)]
  }
}

pub data Crossing { key spot: Spot, hazard: Hazard }

// Every place where a road meets a hazard.
pub const crossings: List<Crossing> = Hazard.all.flat_map(hazard => hazard.crossings())

fn Hazard.crossings(self) -> List<Crossing> {
  bends = @bends()
  var found = List<Crossing>()
  for i in 1..bends.size {
    for x in bends[i - 1].x..=bends[i].x {
      for y in bends[i - 1].y..=bends[i].y {
        if spot(x, y).is_on_road() { found.push(Crossing { spot: spot(x, y), hazard: self }) }
      }
    }
  }

  found
}

// The crossings that a path comes to, in the order that it does.
pub fn crossings_along(path: [Spot]) -> List<Crossing> {
  path.flat_map(place => crossings.filter(it => it.spot == place))
}

pub fn Crossing.road(self) -> Text {
  if @spot.y % grid.lots_per_block == 0 {
    "{street_names[@spot.y / grid.lots_per_block]} St"
  } else {
    "{avenue_name(@spot.x / grid.lots_per_block)} Ave"
  }
}

pub fn Crossing.name(self) -> Text { "{@hazard.label} at {@road()}" }

expect corner_name(grid.corner(10, 0)) == "Alder & 11th"

expect Hazard.creek.crossings().map(it => it.road())
  == ["Alder St", "Birch St", "Cedar St", "9th Ave", "Dogwood St", "10th Ave", "11th Ave"]

expect crossings.size == 7 + 11 + 9
expect Set.of(crossings.map(it => it.name())).size == crossings.size
