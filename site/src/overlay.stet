// What lies over the game master's map on screen: rooms to choose, pins, and the chosen route.
import ./ink/geometry { Point, center_of, center_of_area }
import ./ink/pen { Layer }
import ./ink/pin_place { pin_square }
import ./ink/walls { room_outline }
import ./rules/dungeon { Dungeon }
import ./rules/grid { Floor, Square }
import ./rules/names { room_number }
import ./rules/room { Room }
import ./state/choice
import ./state/desk

pub view Overlay(dungeon: Dungeon, floor: Floor) {
  if choice.position is some(position) { <path class="trail" d={trail(dungeon, position, floor)}/> }
  for position, room in dungeon.rooms() key position {
    if room.floor == floor { <Target room={room} position={position}/> }
  }
}

// The room key has a button for each of these, which serves the keyboard and screen readers.
view Target(room: Room, position: Int) {
  live is_pinned = desk.work.is_pinned(room)

  (corner, inset) = (pin_square(room), 30 * room.corner_cut())

  <g
    class="target"
    data-room={room_number(position)}
    class.chosen={choice.position == position}
    class.pinned={@is_pinned}
  >
    <path class="outline" role="presentation" d={outline(room)} on.click={choice.choose(room)}/>
    <g
      class="pin"
      role="presentation"
      transform="translate({corner.x * 100 - inset} {corner.y * 100 + inset})"
      on.click={desk.toggle_pin(room)}
    >
      <circle r="68"/>
      <path d="M-20 -40h40M-12 -40v28l-16 22h56l-16 -22v-28zM0 10v34" transform="rotate(35)"/>
    </g>
  </g>
}

fn outline(room: Room) -> Text {
  var layer = Layer { pen: :floor }
  layer.shape(room_outline(room))
  layer.path
}

// The parts of the route from the entrance that are on this floor.
fn trail(dungeon: Dungeon, position: Int, floor: Floor) -> Text {
  rooms = dungeon.rooms()
  var layer = Layer { pen: :detail }
  if floor == 0 {
    entrance = dungeon.layout.entrance
    layer.line(entrance.reversed().map(center_of) + [beside_number(rooms[0], entrance[0])])
  }

  for link in dungeon.route_to(position) {
    (from, to) = (rooms[link.from], rooms[link.to])
    match link.way {
      :corridor(squares) => if link.floor == floor {
        (start, end) =
          (beside_number(from, squares[0]), beside_number(to, squares[squares.size - 1]))
        layer.line([start] + squares.map(center_of) + [end])
      }
      :stairs(square) => {
        if from.floor == floor { layer.line([beside_number(from, square), center_of(square)]) }
        if to.floor == floor { layer.line([center_of(square), beside_number(to, square)]) }
      }
    }
  }

  layer.path
}

// The trail stops short of a room's center, so that the number can still be read.
fn beside_number(room: Room, toward: Square) -> Point {
  center = center_of_area(room.area)
  way = center_of(toward).minus(center)
  center.moved(way, 0.8 / way.length())
}
