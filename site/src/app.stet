import icons { Icon }
import ./board { Board }
import ./desk
import ./dials { Dials }

view Page() {
  <div class="app light">
    <aside class="controls dark" aria-label="Controls">
      <h1><span>"Three "</span><span>"Floors "</span><span>"Down"</span></h1>
      <Dials/>
      <button class="primary regrow" on.click={desk.regrow()}>
        <Icon name={icons.dices}/>"Regrow"
      </button>
    </aside>
    <main class="board"><Board/></main>
  </div>
}
