import icons { Icon }
import ./board { Board }
import ./desk
import ./dials { Dials }
import ./room_key { AboutPlayersCopy, RoomKey }

view Page() {
  <div class="app light">
    <aside class="controls dark" aria-label="Controls">
      <h1><span>"Three "</span><span>"Floors "</span><span>"Down"</span></h1>
      <Dials/>
      <button class="primary regrow" on.click={desk.regrow()}>
        <Icon name={icons.dices}/>"Regrow"
      </button>
    </aside>
    if desk.grown is some(dungeon) {
      <main class="board"><Board dungeon={dungeon}/></main>
      <aside class="margin" aria-label="Room key">
        match desk.audience {
          :master => <RoomKey dungeon={dungeon}/>
          :players => <AboutPlayersCopy/>
        }
      </aside>
    }
  </div>
}
