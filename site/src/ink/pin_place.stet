// Where her screen draws a room's pin. It isn't inked, but a key has to keep from under it.
import ../rules/grid { Square }
import ../rules/room { Room }

// The pin is on the room's north-east corner, which is the top left corner of this square.
pub fn pin_square(room: Room) -> Square { Square { x: room.area.right(), y: room.area.top } }
