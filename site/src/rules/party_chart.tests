import ./chart { players_chart }
import ./dungeon { Dials, grown, with_rest_changed }
import ./names { grid_reference, room_number }
import ./party {
  Deed, Tries, after, down_to_the_crypts, exit, explore_fairly, force_lock_a, through_secret_door,
  walk, wanderers,
}
import ./recipe { OpenRecipe, Recipe }
import ./work { Work }

pub fn all_floors(dungeon: Dungeon, party: Party) -> List<Chart> {
  List.filled_by(3, floor => party_chart(dungeon, party, floor))
}

// What the party's map of the opening dungeon has on one floor, in words.
fn listed(deeds: [Deed], floor: Floor) -> List<Text> {
  dungeon = grown(Recipe {})
  charted = party_chart(dungeon, after(dungeon, deeds), floor)
  site = charted.site
  charted.chambers.map(it => "{room_number(it.position)}. {it.room.kind.title}")
    + charted.doors.map(it => "{it.kind.name} door {grid_reference(site, it.doorway.outside())}")
    + charted.stubs.map(it => "unfinished {grid_reference(site, it.doorway.outside())}")
    + (charted.corridors + charted.secret_passages).map(
      squares => squares[1..squares.size - 1].map(it => grid_reference(site, it)).join(" ")
    )
    + charted.stairs.map(it => {
      sign = it.leads_to.map(room => " to {room_number(room)}") else ""
      "stairs {if it.goes_down { "down" } else { "up" }} {grid_reference(site, it.square)}{sign}"
    })
}

test "at the start there's room 1 and its two doors, and nothing else" {
  expect listed([], 0) == [
    "1. Soldiers' Chapel",
    "locked door E16",
    "plain door F10",
    "unfinished E16",
    "unfinished F10",
  ]
  expect listed([], 1) == [] and listed([], 2) == []
}

test "a lock shows until they've gone through, and stairs say where they lead once taken" {
  expect listed(down_to_the_crypts[..4], 0).has("locked door E16")
  expect listed(force_lock_a, 0).has("locked door E16")
  armory = listed(down_to_the_crypts[..5], 0)
  expect armory.has("plain door E16") and armory.has("stairs down F18")

  expect listed(down_to_the_crypts, 0).has("stairs down F18 to 6")
  expect listed(down_to_the_crypts, 1).filter(it => not it.contains("door")) == [
    "6. Embalming Room", "unfinished G16", "unfinished H22", "unfinished L17", "stairs up F18 to 5",
  ]
}

fn added(before: [Deed], then: [Deed], floor: Floor) -> List<Text> {
  known = listed(before, floor)
  listed(before + then, floor).filter(it => not known.has(it))
}

test "a found secret door shows one square, and going through shows the other door" {
  (there, secretly) = (walk([1, 2, 3, 4]), through_secret_door(4, 7))
  expect added(there, secretly[..1], 0) == ["secret door P23", "unfinished P23"]
  beyond = added(there + secretly[..1], secretly[1..], 0)
  for it in ["5. Drill Hall", "secret door O27", "P23 O23 O24 O25 O26 O27"] {
    expect beyond.has(it)
  }
}

test "a corridor between two entered rooms shows only its ends until it's taken" {
  round = force_lock_a + walk([1, 5, 10, 9, 6])
  expect listed(round, 0).filter(it => it.contains(" D2"))
    == ["plain door D24", "unfinished D24", "unfinished D26"]

  well = through_secret_door(9, 27)
  expect added(round, well, 1).has("6. Wishing Well")
    and listed(round + well, 1).has("secret door F24")
  expect added(round + well, walk([6, 5]), 0) == ["D24 D25 D26"]
}

pub fn with_cache_off_the_sheet() -> Work {
  var work = Work { recipe: Recipe { open: OpenRecipe { seed: 3, rooms: 42 } } }
  work.toggle_pin(grown(work.recipe).rooms()[42])
  work.with_dial_turned(:size, 9)
}

test "the sheet grows, on every floor, only when they find something beyond it" {
  dungeon = grown(with_cache_off_the_sheet().recipe)
  site = dungeon.layout.site
  there = [Deed.force(1)] + walk([1, 6])
  expect (site.width, site.height) == (24, 18)
  expect all_floors(dungeon, after(dungeon, there)).all(it => it.bounds == site)

  charts = all_floors(dungeon, after(dungeon, there + through_secret_door(6, 10)))
  cache = charts[0].chambers[2]
  expect cache.room.kind == :cache and cache.position == 2 and not site.encloses(cache.room.area)
  expect charts[0].bounds.encloses(cache.room.area)
  expect charts.all(it => it.site == site and it.bounds == charts[0].bounds)
}

test "the first view is the same with no secrets, nine secrets or no loops" {
  other =
    each(Recipe { secrets: 0 }, Recipe { secrets: 9 }, Recipe { open: OpenRecipe { loops: 0 } })
  expect all_floors(grown(other), Party()) == all_floors(grown(Recipe {}), Party())
}

test "their map is the same in a dungeon that differs in all that they haven't seen" (
  dials: Dials,
  tries: Tries,
) {
  set_time_limit(120s)
  dungeon = grown(dials.recipe())
  seen = wanderers(dungeon, tries)
  other = with_rest_changed(dungeon, seen)
  expect all_floors(other, seen) == all_floors(dungeon, seen)
}

fn undirected(corridors: [List<Square>]) -> Set<List<Square>> {
  Set.of(corridors + corridors.map(squares => squares.reversed()))
}

test "a party that goes everywhere it's let ends with every key, and the whole players' copy" (
  dials: Dials,
) {
  set_time_limit(120s)
  dungeon = grown(dials.recipe())
  var fair = Party()
  explore_fairly(edit fair, dungeon)
  for lock in 0..dials.locks { expect fair.holds_key(lock) }
  for floor, theirs in all_floors(dungeon, fair) {
    whole = players_chart(dungeon, floor)
    expect theirs.bounds == whole.bounds and theirs.entrance == whole.entrance
    expect theirs.stubs == [] and theirs.secret_passages == [] and theirs.key_tags == []
    expect Set.of(theirs.chambers.map(it => (fair.entered[it.position], it.room)))
      == Set.of(whole.chambers.map(it => (it.position, it.room)))
    expect theirs.corridors.size == whole.corridors.size
    expect undirected(theirs.corridors) == undirected(whole.corridors)
    expect Set.of(theirs.stairs.map(it => Stair {
      ..it,
      leads_to: it.leads_to.map(n => fair.entered[n]),
    })) == Set.of(whole.stairs)

    expect theirs.doors.size == whole.doors.size
    expect Set.of(theirs.doors.map(it => (it.doorway.outside(), it.kind)))
      == Set.of(whole.doors.map(it => (it.doorway.outside(), DoorKind.plain)))
  }
}
