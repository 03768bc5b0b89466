import icons { Icon }
import ./board { Board }
import ./desk
import ./dials { Dials }
import ./room_key { AboutPlayersCopy, RoomKey }

view Page() {
  <div class="app light">
    <aside class="controls dark" aria-label="Controls">
      <h1><span>"Three "</span><span>"Floors "</span><span>"Down"</span></h1>
      <Dials/>
      <button class="primary regrow" on.click={desk.regrow()}>
        <Icon name={icons.dices}/>"Regrow"
      </button>
      <PinCount/>
    </aside>
    if desk.grown is some(dungeon) {
      <main class="board"><Board dungeon={dungeon}/></main>
      <aside class="margin" aria-label="Room key" key={desk.floor}>
        match desk.audience {
          :master => <RoomKey dungeon={dungeon}/>
          :players => <AboutPlayersCopy/>
        }
      </aside>
    } else {
      <main class="board">
        <p class="empty" role="alert">
          "The pinned rooms couldn't all be joined up this time. Regrow, or unpin them first."
        </p>
      </main>
    }
  </div>
}

view PinCount() {
  count = desk.current.pins.size

  <p class="pin-count">
    <span role="status">
      if count == 0 { "No rooms pinned" } else { "{count.with_noun("room", "rooms")} pinned" }
    </span>
    if count > 0 {
      <button class="link" on.click={desk.unpin_all()}>"Unpin all"</button>
    }
  </p>
}
