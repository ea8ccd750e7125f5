import ../testing/answers { stories }
import ./journey { cup_radius }
import ./wobble { Table }

fn halves(tile: Placed) -> List<(Point, Pips)> {
  step = tile.along.times(half_square)
  [(tile.middle.minus(step), tile.first), (tile.middle.plus(step), tile.second)]
}

test "the tiles lie on the table in one chain, and touch only where their numbers match" {
  var touching = Set<(Int, Int)>()
  for i, tile in placed {
    expect Tile(tile.first, tile.second) == afternoon.slams[i].tile
    for (place, pips) in halves(tile) {
      expect place.margin() > half_square
      for earlier in placed[..i] {
        for (other_place, other_pips) in halves(earlier) {
          (dx, dy) = ((place.x - other_place.x).abs(), (place.y - other_place.y).abs())
          expect max(dx, dy) >= 2 * half_square
          if max(dx, dy) == 2 * half_square and dx != dy {
            expect pips == other_pips
            touching.add((earlier.number, tile.number))
          }
        }
      }
    }
  }

  expect touching.size == placed.size - 1
}

test "the cup never lands on a tile" {
  napkin = each(stories).napkin
  for hop in journey.walk(Table { napkin }, afternoon.slams) {
    for (place, _) in placed[..hop.slam.number].flat_map(halves) {
      apart = hop.to.minus(place)
      gap = Point(max(0, apart.x.abs() - half_square), max(0, apart.y.abs() - half_square))
      expect gap.length() >= cup_radius
    }
  }
}
