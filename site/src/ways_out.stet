// What she can do for the party in a room that they've entered.
import icons { Icon }
import ./rules/dungeon { Dungeon }
import ./rules/guide { way_out }
import ./rules/names { letter, room_number }
import ./rules/party { Exit, Party, exits_of, is_secret }
import ./state/choice
import ./state/desk

pub view WaysOut(dungeon: Dungeon, party: Party, position: Int) {
  <ul class="ways-out" aria-label="The party in room {room_number(position)}">
    for i, lock in dungeon.locks key i {
      if lock.key_room != position { continue }
      <li class="note-key">
        if party.holds_key(i) {
          "They have found key {letter(i)}."
        } else {
          <button class="small" on.click={desk.attempt(:find_key(i))}>
            <Icon name={icons.key_round}/>"Mark key {letter(i)} as found"
          </button>
        }
      </li>
    }
    for exit in exits_of(dungeon, position) key exit.to {
      <WayOut dungeon={dungeon} party={party} exit={exit}/>
    }
  </ul>
}

view WayOut(dungeon: Dungeon, party: Party, exit: Exit) {
  (from, to) = (room_number(exit.from), room_number(exit.to))
  (way, obstacle) = (way_out(dungeon, exit), party.obstacle(dungeon, exit))

  <li id="way-{from}-{to}">
    <button
      class="small go"
      class.untaken={not party.has_taken(exit)}
      aria-label="{way}, from {from}"
      disabled={obstacle is not none}
      on.click={go(exit)}
    >
      {way}
    </button>
    if obstacle is some(:locked(i)) {
      <span class="note-lock">"Needs key {letter(i)}."</span>
      <button class="link" on.click={desk.attempt(:force(i))}>"Force lock {letter(i)}"</button>
    } else if obstacle == :hidden {
      <span class="note-secret">"Secret."</span>
      <button
        class="link"
        aria-label="Mark as found: the secret door from {from} to {to}"
        on.click={desk.attempt(:find_door(exit))}
      >
        "Mark as found"
      </button>
    } else if is_secret(dungeon, exit) {
      <span class="note-secret">"Secret, and found."</span>
    }
  </li>
}

// She's taken to the next room's entry, which may be on another floor's list.
action go(exit: Exit) {
  restart if running

  desk.attempt(:go(exit))
  choice.turn_to_party()
  await next_draw()
  Window.focus("entry-{exit.to}")
  Window.scroll_into_view("entry-{exit.to}")
}
