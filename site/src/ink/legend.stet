// Small drawings that explain the map's symbols, made by the same code that draws them there.
import ../rules/chart { Chart, Door, DoorKind }
import ../rules/grid { Area, Square }
import ../rules/room { Doorway }
import ./drawing { Drawing }
import ./geometry { center_of, east }
import ./key_place { Key }
import ./pen { Sheet }
import ./symbols { draw_door, draw_key, draw_onward, draw_padlock, draw_stairs }

pub table Symbol | meaning: Str {
  door           | "Door"
  locked_door    | "Locked door"
  padlock        | "Locked door"
  key            | "Its key"
  stairs_down    | "Stairs down"
  stairs_up      | "Stairs up"
  secret_door    | "Secret door"
  untaken        | "Not yet taken"
  entered        | "Entered"
  latest         | "Latest room"
}

// Even a line in the legend would tell the players that there's something to search for.
pub const players_symbols: List<Symbol> = [:door, :locked_door, :stairs_up, :stairs_down]

pub fn party_symbols(charts: [Chart]) -> List<Symbol> {
  var symbols = players_symbols + [:untaken, :latest]
  if charts.any(chart => chart.doors.any(door => door.kind == :secret)) {
    symbols.push(:secret_door)
  }

  symbols
}

pub fn masters_symbols(is_exploring: Bool) -> List<Symbol> {
  var symbols: List<Symbol> = [:door, :secret_door, :padlock, :key, :stairs_down, :stairs_up]
  if is_exploring { symbols.extend([:entered, :latest]) }
  symbols
}

const square = Square { x: 0, y: 0 }

pub fn sample(symbol: Symbol) -> Drawing {
  var sheet = Sheet()
  match symbol {
    :door => draw_door(edit sheet, door_of(:plain))
    :locked_door => draw_door(edit sheet, door_of(:locked))
    :secret_door => draw_door(edit sheet, door_of(:secret))
    :padlock => draw_padlock(edit sheet, center_of(square), "A")
    :key =>
      draw_key(edit sheet, Key { lock: 0, bow: center_of(square).moved(east, -0.25), toward: east })
    :stairs_down | :stairs_up => draw_stairs(edit sheet, center_of(square), symbol == :stairs_down)
    :untaken => draw_onward(edit sheet, center_of(square).moved(east, -0.35), east)
    :entered => sheet.pen(:entered).circle(center_of(square), 0.44)
    :latest => sheet.pen(:latest).circle(center_of(square), 0.52)
  }

  Drawing { frame: Area.of(square), layers: sheet.used_layers(), labels: sheet.labels }
}

fn door_of(kind: DoorKind) -> Door {
  Door { doorway: Doorway { inside: square.step(:west), facing: :east }, kind }
}
