// A dungeon that's small enough to work out by hand, for the tests of several modules.
//
//     top floor      0 - 1 - 2      middle floor   4 - 5      bottom floor   6
//                    |                             (4 is under 1)            (under 5)
//                    3
import ./grid { Area, Floor, Square }
import ./kinds { Kind }
import ./layout { Layout }
import ./link { Link }
import ./room { Room }

pub fn hall(floor: Floor, left: Int, top: Int, kind: Kind) -> Room {
  Room { floor, area: Area { left, top, width: 5, height: 5 }, shape: :hall, kind, seed: 0 }
}

pub fn line(from: (Int, Int), to: (Int, Int)) -> List<Square> {
  end = Square { x: to.0, y: to.1 }
  var squares: List<Square> = [Square { x: from.0, y: from.1 }]
  while squares.last() is some(last) and last != end {
    squares.push(last.step(last.direction_to(end)))
  }

  squares
}

pub const small_layout = Layout {
  site: Area { left: 0, top: 0, width: 24, height: 18 },
  rooms: [
    hall(0, 1, 1, :guardroom), hall(0, 9, 1, :kitchen), hall(0, 15, 1, :armory),
    hall(0, 1, 9, :cistern), hall(1, 9, 1, :ossuary), hall(1, 17, 1, :shrine),
    hall(2, 17, 1, :nest),
  ],
  entrance: line((1, 3), (-1, 3)),
  main_links: [
    Link { from: 0, to: 1, floor: 0, way: :corridor(line((5, 3), (9, 3))) },
    Link { from: 1, to: 2, floor: 0, way: :corridor(line((13, 3), (15, 3))) },
    Link { from: 0, to: 3, floor: 0, way: :corridor(line((3, 5), (3, 9))) },
    Link { from: 1, to: 4, floor: 0, way: :stairs(Square { x: 9, y: 1 }) },
    Link { from: 4, to: 5, floor: 1, way: :corridor(line((13, 3), (17, 3))) },
    Link { from: 5, to: 6, floor: 1, way: :stairs(Square { x: 21, y: 5 }) },
  ],
}
