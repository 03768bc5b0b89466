// The chosen room's offer to bring a key there.
import icons { Icon }
import ./rules/dungeon { Dungeon }
import ./rules/guide { why_refused }
import ./rules/key_move { Refusal }
import ./rules/names { letter, room_number }
import ./state/desk

data Offer { key lock: Int, refusal: Refusal? }

pub view BringKey(dungeon: Dungeon, position: Int) {
  live offers = List
    .filled_by(dungeon.locks.size, i => Int(i))
    .filter(lock => dungeon.locks[lock].key_room != position)
    .map(lock => Offer { lock, refusal: desk.work.refusal(dungeon, lock, position) })

  // A reason that goes for every key is only given once.
  live reasons =
    Set.of(@offers.filter_map(it => why_refused(try it.refusal, it.lock, position))).keys()

  if @offers.is_empty() { return }
  <div class="bring-key" role="group" aria-label="Bring a key to room {room_number(position)}">
    for offer in @offers {
      <button
        class="small"
        disabled={offer.refusal is not none}
        on.click={bring(offer.lock, position)}
      >
        <Icon name={icons.key_round}/>"Bring key {letter(offer.lock)} here"
      </button>
    }
    for reason in @reasons { <p class="note refusal">{reason}</p> }
  </div>
}

// The button goes once its key is here, so the entry takes the focus.
fn bring(lock: Int, position: Int) {
  desk.move_key(lock, position)
  Window.focus("entry-{position}")
}
