// The order of discoveries, which is planned before any room has a place or a shape.
import random
import ./grid { Floor, floor_count }

pub type RoomCount = Int where 9 <= it <= 42
pub type Branching = Int where 0 <= it <= 10
pub type LockCount = Int where 0 <= it <= 6

// One room to discover. It's entered from the room at position `from`, which comes earlier. The
// first room is entered from outside, so its `from` means nothing.
pub data Step { floor: Floor, from: Int = 0, is_locked: Bool = false }

const fewest_on_a_floor = 3
const most_ways_on = 3

// Shares the rooms evenly, except that each floor gets at least as many as it `needs`.
pub fn share_rooms(rooms: RoomCount, needs: [Int]) -> List<Int> {
  var counts = needs.map(need => max(need, fewest_on_a_floor))
  while counts.sum() < rooms {
    emptiest = [1, 2, 0].min_by(floor => counts[floor]) else panic("there are three floors")
    counts[emptiest] += 1
  }

  counts
}

// Plans a dungeon that has `counts[floor]` rooms on each floor.
pub fn plan(seed: Int, counts: [Int], branching: Branching, locks: LockCount) -> List<Step> {
  var rng = random.new(seed), steps = List<Step>()
  for floor in 0..floor_count { steps.grow_by(counts[floor], Step { floor }) }

  // The top floor's last room is off the way down. If there are locks to spare, it's put off until
  // the second floor has been explored, which gives the party a reason to climb back.
  has_side_room = branching > 0
  var put_off: Int? = none
  if has_side_room and locks >= 3 {
    position = counts[0] + counts[1] - 1
    side_room = steps.remove(counts[0] - 1)
    steps.insert(position, side_room)
    put_off = position
  }

  var stairhead = 0
  for floor in 0..floor_count {
    positions = positions_on(steps, floor)
    steps[positions[0]].from = stairhead
    branch(edit steps, positions, branching, edit rng)
    stairhead = positions[positions.size - if floor == 0 and has_side_room { 2 } else { 1 }]
  }

  for position in doors_to_lock(steps, put_off, edit rng)[..locks] {
    steps[position].is_locked = true
  }

  steps
}

pub fn positions_on(steps: [Step], floor: Floor) -> List<Int> {
  List.filled_by(steps.size, i => Int(i)).filter(i => steps[i].floor == floor)
}

// Each room of a floor either follows on from the latest one, or forks from an earlier one.
fn branch(edit steps: [Step], positions: [Int], branching: Branching, edit rng: random.Rng) {
  var ways_on = List.filled(positions.size, 0)
  for i in 1..positions.size {
    forks = List.filled_by(i - 1, j => Int(j)).filter(j => ways_on[j] < most_ways_on)
    fork = rng.choice(forks) else i - 1
    from = if rng.below(13) < branching { fork } else { i - 1 }
    ways_on[from] += 1
    steps[positions[i]].from = positions[from]
  }
}

// The rooms whose main link can be locked, best first. Stairs have no door to lock.
fn doors_to_lock(steps: [Step], put_off: Int?, edit rng: random.Rng) -> List<Int> {
  var doors = List<Int>()
  for i in 1..steps.size {
    if steps[steps[i].from].floor == steps[i].floor { doors.push(i) }
  }

  // A lock on one of the first rooms would leave almost nowhere to hide its key.
  rng.shuffle(edit doors)
  doors.sorted_by(i => (i != steps.size - 1, put_off != i, i < 3))
}
