// These tests walk the charts a square at a time, as a party would. They don't look at the plan or
// the links, so they'd notice a corridor that broke into another by accident.
import ../ink/key_place { key_squares }
import ./dungeon { Dials, grown, pinned_recipe }
import ./grid { Direction }
import ./plan { Branching }

data Spot { floor: Int, square: Square }

fn players_charts(dungeon: Dungeon) -> List<Chart> {
  List.filled_by(3, floor => players_chart(dungeon, floor))
}

pub fn masters_charts(dungeon: Dungeon) -> List<Chart> {
  List.filled_by(3, floor => masters_chart(dungeon, floor))
}

fn dug_spots(charts: [Chart]) -> Set<Spot> {
  Set.of(charts.flat_map(chart => {
    in_rooms =
      chart.chambers.flat_map(it => it.room.area.squares().filter(square => it.room.has(square)))
    tunnels = chart.corridors + chart.secret_passages + [chart.entrance else []]
    (in_rooms + tunnels.flat_map(squares => squares)).map(square => Spot {
      floor: chart.floor,
      square,
    })
  }))
}

// Every spot that can be reached from outside without stepping on one that's `shut`.
fn walk(charts: [Chart], shut: [Spot]) -> Set<Spot> {
  dug = dug_spots(charts)
  outside = charts[0].entrance?.last() else panic("there's no entrance")
  var seen = Set<Spot>(), next: List<Spot> = [Spot { floor: 0, square: outside }]
  while next.pop() is some(spot) {
    if seen.has(spot) or shut.has(spot) or not dug.has(spot) { continue }
    seen.add(spot)
    for direction in Direction.all {
      next.push(Spot { ..spot, square: spot.square.step(direction) })
    }

    for stair in charts[spot.floor].stairs.filter(it => it.square == spot.square) {
      next.push(Spot { ..spot, floor: spot.floor + if stair.goes_down { 1 } else { -1 } })
    }
  }

  seen
}

// Where the game master's map marks each lock's door, and its key.
fn doors_and_keys(charts: [Chart]) -> List<(Spot, Spot)> {
  var doors = Map<Int, Spot>(), found = List<(Spot, Spot)>()
  for chart in charts {
    for tag in chart.lock_tags {
      doors[tag.lock] = Spot { floor: chart.floor, square: tag.square }
    }
  }

  for chart in charts {
    for tag in key_squares(chart) {
      door = doors.get(tag.lock) else panic("a key has no door")
      found.push((door, Spot { floor: chart.floor, square: tag.square }))
    }
  }

  found
}

test "a party that finds no secrets can still unlock every door and reach every open square" (
  first: Dials,
  tenths: Branching,
  second: Dials,
) {
  set_time_limit(120s)
  dungeon = grown(pinned_recipe(first, tenths, second))
  charts = players_charts(dungeon)
  var locked = doors_and_keys(masters_charts(dungeon))
  expect locked.size == second.locks
  expect charts.sum(chart => chart.doors.count(door => door.kind == :locked)) == second.locks

  for _ in 0..second.locks {
    reached = walk(charts, locked.map(((door, _)) => door))
    locked.retain(((_, key)) => not reached.has(key))
  }

  expect locked == []
  expect walk(charts, []).size == dug_spots(charts).size
}

test "nothing but a secret gets round a locked door" (
  first: Dials,
  tenths: Branching,
  second: Dials,
) {
  set_time_limit(120s)
  dungeon = grown(pinned_recipe(first, tenths, second))
  charts = players_charts(dungeon)
  for lock in dungeon.locks {
    reached = walk(charts, [Spot { floor: lock.floor, square: lock.door }])
    expect not reached.has(Spot {
      floor: lock.floor,
      square: dungeon.layout.rooms[lock.guards].area.middle(),
    })
  }
}

test "the players' copy has just what can be reached with the secret doors shut" (
  first: Dials,
  tenths: Branching,
  second: Dials,
) {
  set_time_limit(120s)
  dungeon = grown(pinned_recipe(first, tenths, second))
  (full, copies) = (masters_charts(dungeon), players_charts(dungeon))
  secret_doors = full.flat_map(
    chart => chart.doors
      .filter(door => door.kind == :secret)
      .map(door => Spot { floor: chart.floor, square: door.doorway.outside() })
  )
  expect walk(full, secret_doors) == dug_spots(copies)
  expect walk(full, []) == dug_spots(full)

  // A gap in the numbers would give away a secret room.
  positions = copies.flat_map(chart => chart.chambers.map(chamber => chamber.position)).sorted()
  expect positions == List.filled_by(positions.size, i => Int(i))
}

test "no tunnel, secret or open, runs into another or off the game master's sheet" (
  first: Dials,
  tenths: Branching,
  second: Dials,
) {
  set_time_limit(120s)
  for chart in masters_charts(grown(pinned_recipe(Dials { ..first, secrets: 9 }, tenths, Dials {
    ..second,
    secrets: 9,
  }))) {
    var tunnels = chart.corridors + chart.secret_passages
    if chart.entrance is some(squares) { tunnels.push(squares) }

    var dug_by = Map<Square, Int>()
    for tunnel, squares in tunnels {
      for square in squares[1..squares.size - 1] {
        expect chart.bounds.has(square)
        expect Area.of(square)
          .grown(1)
          .squares()
          .all(near => (dug_by.get(near) else tunnel) == tunnel)
        dug_by[square] = tunnel
      }
    }

    expect chart.chambers.all(chamber => chart.bounds.encloses(chamber.room.area))
  }
}
