import random
import ./plan { Branching }

const site = Area { left: -18, top: -14, width: 36, height: 28 }

fn fitted(seed: Int, steps: [Step], pins: [Room]) -> Layout {
  var rng = random.new(seed)
  fit(steps, site, pins, edit rng) else panic("there's plenty of space")
}

fn pin(floor: Floor, left: Int) -> Room {
  Room {
    floor,
    area: Area { left, top: 0, width: 4, height: 4 },
    shape: :hall,
    kind: :kitchen,
    seed: 7,
  }
}

test "with space to spare, the rooms follow the plan and keep apart" {
  seed = each(0..=10)
  steps = plan.plan(seed, [5, 5, 5], seed, 3)
  layout = fitted(seed, steps, [])
  expect layout.rooms.map(room => room.floor) == steps.map(step => step.floor)
  expect layout.main_links.map(link => link.from) == steps[1..].map(step => step.from)
  expect Set.of(layout.rooms.map(room => room.kind)).size == 15
  for room in layout.rooms {
    expect site.encloses(room.area) and layout.rooms.count(other => other.touches(room)) == 1
  }
}

test "pinned rooms are used where they stand" {
  (seed, pins) = (each(0..10), [pin(0, -9), pin(0, 9), pin(2, 0)])
  layout = fitted(seed, plan.plan(seed, [5, 5, 5], 5, 0), pins)
  expect pins.all(room => layout.rooms.has(room))
}

test "a site that's too small is given up" {
  var rng = random.new(1)
  cramped = Area { left: 0, top: 0, width: 12, height: 12 }
  expect fit(plan.plan(1, [9, 9, 9], 5, 0), cramped, [], edit rng) is none
}
