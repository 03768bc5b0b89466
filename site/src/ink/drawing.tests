import ../rules/chart { Door, KeyTag, Tag, masters_chart }
import ../rules/dungeon { Dials, grown, overflowing_dungeon, pinned_recipe }
import ../rules/names { grid_reference }
import ../rules/party {
  Deed, Tries, after, down_to_the_crypts, through_secret_door, walk, wanderers,
}
import ../rules/party_chart { party_chart, with_party }
import ../rules/plan { Branching }
import ../rules/recipe { OpenRecipe }
import ../rules/room { Doorway }
import ../rules/samples { hall }
import ../rules/stairs { Stair }
import ./pen { Lettering, Pen, hundredths }

fn Drawing.path(self, pen: Pen) -> Text {
  @layers.first_where(layer => layer.pen == pen)?.path else ""
}

fn Drawing.words(self, lettering: Lettering) -> List<Text> {
  @labels
    .filter(label => label.lettering == lettering)
    .map(label => "{label.text} at {hundredths(label.at.x)} {hundredths(label.at.y)}")
}

test "each symbol is drawn on its own square" {
  drawing = draw(Chart {
    seed: 0,
    floor: 1,
    site: Area { left: 0, top: 0, width: 8, height: 8 },
    bounds: Area { left: 0, top: 0, width: 8, height: 8 },
    chambers: [chart.Chamber { position: 6, room: hall(1, 1, 2, :kitchen) }],
    entrance: none,
    corridors: [],
    doors: [
      Door { doorway: Doorway { inside: Square { x: 5, y: 4 }, facing: :east }, kind: :locked },
      Door { doorway: Doorway { inside: Square { x: 3, y: 2 }, facing: :north }, kind: :secret },
    ],
    stairs: [Stair { square: Square { x: 1, y: 6 }, goes_down: true, leads_to: 11 }],
    lock_tags: [Tag { square: Square { x: 6, y: 4 }, lock: 1 }],
    key_tags: [KeyTag { room: hall(1, 1, 2, :kitchen), lock: 2 }],
  })

  expect drawing.words(:room_number) == ["7 at 350 450"]
  expect drawing.words(:secret_mark) == ["S at 350 150"]
  expect drawing.words(:lock_letter) == ["B at 650 450"]

  // Of the two squares that are three from everything else, the key takes the western one.
  expect drawing.words(:key_letter) == ["C at 450 650"]
  expect drawing.words(:stair_sign) == ["▼12 at 270 650"]
  expect drawing.words(:ruler).has("2 at 150 -163") and drawing.words(:ruler).has("G at -163 650")
  expect drawing.path(:stairs_down).starts_with("M104 604L196 604L196 696L104 696Z")
  expect drawing.path(:stairs_up) == ""
  expect drawing.path(:locked_door) == "M634 420L666 420L666 480L634 480Z"
}

test "secrets change the game master's hatching, and nothing on the players' copy" (
  dials: Dials,
  floor: Floor,
) {
  set_time_limit(120s)
  plain = grown(Dials { ..dials, secrets: 0 }.recipe())
  riddled = grown(Dials { ..dials, secrets: 9 }.recipe())
  expect draw(players_chart(riddled, floor)) == draw(players_chart(plain, floor))

  is_same = draw(masters_chart(riddled, floor)).path(:hatching)
    == draw(players_chart(riddled, floor)).path(:hatching)
  expect is_same == riddled.secrets.passages.all(link => link.floor != floor)
}

test "a secret room beyond the site widens just the game master's sheet, and moves no reference" {
  hers = draw(masters_chart(overflowing_dungeon(), 0))
  theirs = draw(players_chart(overflowing_dungeon(), 0))
  expect theirs.frame == Area { left: -2, top: -1, width: 28, height: 21 }
  expect hers.frame == Area { left: -28, top: -22, width: 56, height: 44 }
  expect theirs.words(:ruler).has("1 at 50 -63") and theirs.words(:ruler).has("A at -163 150")
  expect hers.words(:ruler).has("1 at 50 -2163") and hers.words(:ruler).has("A at -2763 150")
}

fn square_at(x: Int, y: Int) -> Square { Square { x: x.floor_div(100), y: y.floor_div(100) } }

// The squares that a pen's strokes start on, read back from its path.
fn Drawing.squares(self, pen: Pen) -> Set<Square> {
  Set.of(@path(pen).split('M').list()[1..].map(stroke => {
    [x, y] = stroke.cut('L').0.split(' ').list().filter_map(number => number.to_int())
      else panic("a stroke starts at a point")
    square_at(x, y)
  }))
}

fn Drawing.squares_lettered(self, lettering: Lettering, text: Str) -> List<Square> {
  @labels
    .filter(label => label.lettering == lettering and label.text == text)
    .map(label => square_at(hundredths(label.at.x), hundredths(label.at.y)))
}

test "in any dungeon, the ink puts stairs, locked doors and keys where they belong" (
  first: Dials,
  tenths: Branching,
  second: Dials,
) {
  set_time_limit(120s)
  dungeon = grown(pinned_recipe(first, tenths, second))
  hers = List.filled_by(3, floor => draw(masters_chart(dungeon, floor)))
  theirs = List.filled_by(3, floor => draw(players_chart(dungeon, floor)))
  for sheets in [hers, theirs] {
    expect sheets[0].path(:stairs_up) == "" and sheets[2].path(:stairs_down) == ""
    for floor in 0..2 {
      down = sheets[floor].squares(:stairs_down)
      expect down.size > 0 and down == sheets[floor + 1].squares(:stairs_up)

      // The same square is in the same place on the next sheet, and has the same reference.
      expect sheets[floor].frame == sheets[floor + 1].frame
      expect sheets[floor].words(:ruler) == sheets[floor + 1].words(:ruler)
    }

    for floor, sheet in sheets {
      doors = dungeon.locks.filter(lock => lock.floor == floor).map(lock => lock.door)
      expect sheet.squares(:locked_door) == Set.of(doors)
    }
  }

  for i, lock in dungeon.locks {
    (name, room) = ("ABCDEF"[i..i + 1], dungeon.layout.rooms[lock.key_room])
    expect hers[lock.floor].squares_lettered(:lock_letter, name) == [lock.door]
    expect hers[room.floor].squares_lettered(:key_letter, name).map(square => room.has(square))
      == [true]
  }
}

// The labels that run under another's signpost, which is 1.36 squares wide and 0.66 high. A digit
// is half as wide as its lettering's size, and seven tenths as high.
fn Drawing.under_signposts(self) -> List<Text> {
  signs = @labels.filter(label => label.lettering == :stair_sign)
  @labels
    .filter(label => signs.any(sign => {
      (apart, size) = (label.at.minus(sign.at), label.lettering.size)
      sign != label
        and hundredths(apart.x).abs() < 68 + label.text.char_count() * size / 4
        and hundredths(apart.y).abs() < 33 + size * 35 / 100
    }))
    .map(label => label.text)
}

test "a signpost isn't written across a room's number, or across another signpost" {
  dungeon = grown(Recipe { open: OpenRecipe { seed: each(118, 1504) } })
  expect draw(players_chart(dungeon, 1)).under_signposts() == []
}

test "in any dungeon, the signposts leave every label, door and staircase in view" (
  dials: Dials,
  floor: Floor,
) {
  set_time_limit(120s)
  dungeon = grown(Dials { ..dials, loops: 12 }.recipe())
  for charted in [masters_chart(dungeon, floor), players_chart(dungeon, floor)] {
    // The walls and hatching are slow to draw, and have no labels.
    var sheet = Sheet()
    symbols.mark(edit sheet, charted)
    expect Drawing { frame: charted.bounds, layers: [], labels: sheet.labels }.under_signposts()
      == []

    squares =
      charted.stairs.map(stair => stair.square) + charted.doors.map(door => door.doorway.outside())
    for sign in sheet.labels.filter(label => label.lettering == :stair_sign) {
      gaps = squares.map(square => center_of(square).minus(sign.at))
      expect gaps.all(apart => apart.x.abs() > 0.68 or apart.y.abs() > 0.33)
    }
  }
}

// Whether a point is under a signpost or its pale edge, or within this much of them.
fn is_under(sign: Label, point: Point, slack: F64 = 0.0) -> Bool {
  (point.x - sign.at.x).abs() < 0.7 + slack and (point.y - sign.at.y).abs() < 0.35 + slack
}

fn crosses(sign: Label, wall: [Point]) -> Bool {
  for i, corner in wall {
    if not is_under(sign, corner, slack: 1.0) { continue }
    side = wall[(i + 1) % wall.size].minus(corner)
    for tenth in 0..10 {
      if is_under(sign, corner.moved(side, F64(tenth) / 10.0)) { return true }
    }
  }

  false
}

// The signposts that lie over a room's wall, or over any part of a tunnel.
fn over_walls(charted: Chart) -> List<Text> {
  var sheet = Sheet()
  symbols.mark(edit sheet, charted)
  rooms = charted.chambers.map(chamber => room_outline(chamber.room))
  tunnels = (charted.corridors + charted.secret_passages).flat_map(
    it => it[1..it.size - 1].map(center_of)
  ) + charted.stubs.map(stub => center_of(stub.doorway.outside()))
  sheet.labels
    .filter(label => label.lettering == :stair_sign)
    .filter(
      sign => rooms.any(wall => crosses(sign, wall))
        or tunnels.any(it => is_under(sign, it, slack: 0.44))
    )
    .map(sign => sign.text)
}

test "no signpost in the opening dungeon covers a wall" {
  expect over_walls(masters_chart(grown(Recipe {}), each(0, 1, 2))) == []
}

test "even two signposts in a tiny room keep off its walls" {
  (seed, floor): (Int, Floor) = each((8, 1), (4593, 0), (5168, 1), (9735, 1))
  open = OpenRecipe {
    seed: u32(seed),
    rooms: 9 + seed % 34,
    branching: seed % 11,
    loops: 12,
    locks: seed % 7,
  }

  expect over_walls(masters_chart(grown(Recipe { open, secrets: 9 }), floor)) == []
}

test "in any dungeon, no signpost covers a wall on any copy" (dials: Dials, tries: Tries) {
  set_time_limit(120s)
  dungeon = grown(Dials { ..dials, loops: 12 }.recipe())
  party = wanderers(dungeon, tries)
  for floor in 0..3 {
    expect over_walls(party_chart(dungeon, party, floor)) == []
    expect over_walls(masters_chart(dungeon, floor)) == []
    expect over_walls(players_chart(dungeon, floor)) == []
  }
}

fn partys_map(deeds: [Deed], floor: Floor) -> Drawing {
  dungeon = grown(Recipe {})
  draw(party_chart(dungeon, after(dungeon, deeds), floor))
}

// The grid references of the opening dungeon's squares that a pen has drawn on.
fn Drawing.places(self, pen: Pen) -> List<Text> {
  @squares(pen).keys().map(square => grid_reference(@frame.grown(-margin), square)).sorted()
}

fn Drawing.texts(self, lettering: Lettering) -> List<Text> {
  @labels.filter(label => label.lettering == lettering).map(label => label.text)
}

test "the party's first map has one room, and two unfinished ways with their doors" {
  drawing = partys_map([], 0)
  expect drawing.labels.filter(it => it.lettering != :ruler).map(it => it.text) == ["1"]
  expect drawing.places(:door) == ["F10"] and drawing.places(:locked_door) == ["E16"]
  expect drawing.places(:onward) == ["E16", "F10"]
  expect drawing.path(:secret_door) == "" and drawing.path(:secret_floor) == ""
  expect drawing.path(:latest).starts_with("M-642 -950a92 92")
}

test "a floor that they haven't reached has only its border, and says so" {
  drawing = partys_map([], each(1, 2))
  expect drawing.texts(:notice) == ["This floor hasn't been reached."]
  expect drawing.layers.map(layer => layer.pen) == [Pen.detail]
  expect partys_map(down_to_the_crypts, 1).texts(:notice) == []
}

test "stairs get their signs once they're taken, and the latest room's ring goes down them" {
  above = partys_map(down_to_the_crypts[..5], 0)
  expect above.places(:stairs_down) == ["F18"] and above.texts(:stair_sign) == []

  (cellars, crypts) = (partys_map(down_to_the_crypts, 0), partys_map(down_to_the_crypts, 1))
  expect cellars.texts(:stair_sign) == ["▼6"] and crypts.texts(:stair_sign) == ["▲5"]
  expect cellars.path(:latest) == "" and crypts.path(:latest) != ""
}

test "a found secret door is drawn, with one square of its passage" {
  drawing = partys_map(walk([1, 2, 3, 4]) + through_secret_door(4, 7)[..1], 0)
  expect drawing.texts(:secret_mark) == ["S"] and drawing.places(:onward).has("P23")
  expect drawing.path(:secret_floor) == "M406 251L406 119L494 119L494 251Z"
}

test "her map is whole while they explore, with a ring in each room that they've entered" {
  dungeon = grown(Recipe {})
  whole = masters_chart(dungeon, 0)
  marked = draw(with_party(whole, after(dungeon, walk([1, 2, 3]))))
  unmarked = marked.layers.filter(layer => layer.pen is not :entered | :latest)
  labels = marked.labels.map(label => Label { ..label, is_reversed: false })
  expect Drawing { ..marked, layers: unmarked, labels } == draw(whole)
  expect marked.labels.filter(label => label.is_reversed).map(label => label.text) == ["3"]
  expect marked.path(:entered).split('M').list().size == 3
  expect marked.path(:latest).starts_with("M-442 400a")
}
