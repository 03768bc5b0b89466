// The column beside the map, which describes each room of the floor.
import icons { Icon }
import ./desk
import ./rules/dungeon { Dungeon }
import ./rules/guide { Entry, Topic, entries_on }
import ./rules/names { floor_title, room_number }

pub view RoomKey(dungeon: Dungeon) {
  <h2>{floor_title(desk.floor)}</h2>
  <ol class="entries">
    for entry in entries_on(dungeon, desk.floor) {
      <li class="entry" class.secret={entry.room.is_secret()}>
        <h3>"{room_number(entry.position)}. {entry.room.kind.title}"</h3>
        <Description entry={entry}/>
      </li>
    }
  </ol>
}

pub view Description(entry: Entry) {
  <p class="sight">{entry.room.kind.sight}</p>
  for i, note in entry.notes key i {
    <p class="note note-{note.topic.name}"><TopicIcon topic={note.topic}/>{note.text}</p>
  }
}

view TopicIcon(topic: Topic) {
  <Icon
    name={match topic {
      :entrance => icons.log_in
      :encounter => icons.swords
      :finale => icons.crown
      :key => icons.key_round
      :lock => icons.lock
      :stairs => icons.arrow_down_up
      :secret => icons.eye_off
    }}
  />
}

pub view AboutPlayersCopy() {
  <h2>"The players' copy"</h2>
  <p>
    "It has the rooms, doors and stairs. The keys, the room notes and everything secret are left off."
  </p>
  <p>
    "Nothing was rubbed out to make it. Its walls, hatching and room numbers are drawn as if no secret had ever been dug."
  </p>
  <p>"Try it: turn the Secrets dial, and not one stroke moves."</p>
}
