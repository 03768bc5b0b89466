// The column beside the map, which describes each room of the floor.
import icons { Icon }
import ./bring_key { BringKey }
import ./rules/dungeon { Dungeon }
import ./rules/guide { Entry, Topic, entries_on, keys_held }
import ./rules/names { floor_title, room_number }
import ./state/choice
import ./state/desk
import ./state/saved
import ./state/this_window
import ./ways_out { WaysOut }

pub view Margin(dungeon: Dungeon) {
  <aside class="margin" aria-label="Notes">
    match this_window.audience {
      :master => <RoomKey dungeon={dungeon}/>
      :players => <AboutPlayersCopy/>
    }
  </aside>
}

view RoomKey(dungeon: Dungeon) {
  <h2>{floor_title(choice.floor)}</h2>
  if desk.party is some(party) {
    <p class="party" role="status">
      "The party is in {room_number(party.latest)}. {keys_held(dungeon, party)}"
    </p>
  } else {
    <p>
      "Pin the rooms that you like, and they'll stay as the rest regrows."
      if not dungeon.locks.is_empty() { " Choose a room to bring a key there." }
    </p>
  }
  for i, pin in desk.pins_left_out.filter(it => it.floor == choice.floor) key i {
    <PinNote text="{pin.kind.title} is left out, since this floor has no place for it. It's still pinned, and will come back when it fits."/>
  }
  <ol class="entries">
    for entry in entries_on(dungeon, choice.floor) { <RoomEntry dungeon={dungeon} entry={entry}/> }
  </ol>
}

view RoomEntry(dungeon: Dungeon, entry: Entry) {
  Entry { position, room, .. } = entry
  is_chosen = choice.position == position

  <li
    id="entry-{position}"
    class="entry"
    class.secret={room.is_secret()}
    class.chosen={is_chosen}
    class.latest={desk.party?.latest == position}
    tabindex="-1"
  >
    <h3>
      <button class="plain" aria-pressed={is_chosen} on.click={choice.choose(room)}>
        {entry.heading()}
      </button>
      <TheirNumber position={position}/>
    </h3>
    <button
      class="ghost icon small pin"
      aria-label="Pin room {room_number(position)}"
      aria-pressed={desk.work.is_pinned(room)}
      on.click={desk.toggle_pin(room)}
    >
      <Icon name={icons.pin}/>
    </button>
    <Description entry={entry}/>
    if desk.work.has_moved(room) {
      <PinNote text="It has moved to make way, and will go back when its place is free."/>
    }
    if desk.party is some(party) and party.entered.has(position) {
      <WaysOut dungeon={dungeon} party={party} position={position}/>
    }
    if is_chosen { <BringKey dungeon={dungeon} position={position}/> }
  </li>
}

pub view TheirNumber(position: Int) {
  if desk.party is some(party) and party.number_of(position) is some(number) {
    " " <small class="their-number">"their {room_number(number)}"</small>
  }
}

view PinNote(text: Str) {
  <p class="note note-pin"><Icon name={icons.pin}/>{text}</p>
}

pub view Description(entry: Entry) {
  <p class="sight">{entry.room.kind.sight}</p>
  for i, note in entry.notes key i {
    <p class="note note-{note.topic.name}"><TopicIcon topic={note.topic}/>{note.text}</p>
  }
}

view TopicIcon(topic: Topic) {
  <Icon
    name={match topic {
      :entrance => icons.log_in
      :encounter => icons.swords
      :treasure => icons.coins
      :finale => icons.crown
      :key => icons.key_round
      :lock => icons.lock
      :stairs => icons.arrow_down_up
      :secret => icons.eye_off
    }}
  />
}

view AboutPlayersCopy() {
  if saved.is_exploring {
    <h2>"The party's map"</h2>
    <p>
      "It has the rooms that they've entered, numbered in that order, and the ways that they've taken. Any other way shows only its first square."
    </p>
    <p>"Nothing that they haven't seen changes one stroke of it."</p>
    <p>
      "To face the table, open this page in another window and show only the map there. It will follow each move."
    </p>
  } else {
    <h2>"The players' copy"</h2>
    <p>
      "It has the rooms, doors and stairs. The keys, the room notes and everything secret are left off."
    </p>
    <p>
      "Nothing was rubbed out to make it. Its walls, hatching and room numbers are drawn as if no secret had ever been dug."
    </p>
    <p>"Try it: turn the Secrets dial, and not one stroke moves."</p>
  }
  <p>"If your players can see this screen, put the dials away first."</p>
  <p>
    <button on.click={this_window.show_only_the_map()}>
      <Icon name={icons.presentation}/>"Show only the map"
    </button>
  </p>
}
