// What goes on paper. It's always the copy that's on screen, so the browser's own Print command
// can't put a secret on the players' sheets.
import ./ink/drawing { Drawing }
import ./ink/print_size { printed_rulers }
import ./journey { Journey }
import ./map { InkedMap, Legend }
import ./room_key { Description, TheirNumber }
import ./rules/chart { Chart }
import ./rules/dungeon { Dungeon }
import ./rules/grid { Floor }
import ./rules/guide { entries_on }
import ./rules/names { exploring_stopped, floor_title }
import ./rules/story { story_of }
import ./stack { Stack }
import ./state/desk
import ./state/maps
import ./state/this_window

pub view Printout() {
  if this_window.showing == :no_map {
    <p class="printout">{exploring_stopped}</p>
  } else if desk.grown is some(dungeon) {
    <Leaves dungeon={dungeon}/>
  }
}

view Leaves(dungeon: Dungeon) {
  tale = story_of(dungeon.seed)

  <div class="printout for-{this_window.audience.name}">
    if this_window.audience == :master {
      <section class="leaf cover">
        <hgroup class="cartouche"><h2>{tale.title}</h2><p>{tale.rumor}</p></hgroup>
        <Stack charts={maps.charts} drawings={maps.drawings} is_printed={true}/>
        <h3>"Order of discoveries"</h3>
        <Journey dungeon={dungeon}/>
        <p>"For the game master's eyes only. One square is five feet."</p>
      </section>
    }
    for floor, drawing in maps.drawings key floor {
      if maps.charts[floor].is_blank() { continue }
      <section class="leaf">
        <header>
          <h2>{floor_title(floor)}</h2><p>"{tale.title}. One square is five feet."</p>
        </header>
        <PrintedMap chart={maps.charts[floor]} drawing={drawing}/>
        <Legend symbols={maps.symbols}/>
        if this_window.audience == :master { <PrintedKey dungeon={dungeon} floor={floor}/> }
      </section>
    }
  </div>
}

view PrintedMap(chart: Chart, drawing: Drawing) {
  rulers = printed_rulers(chart, drawing.frame)
  labels = drawing.labels.filter(label => label.lettering != :ruler) + rulers.labels

  <InkedMap
    drawing={Drawing { ..drawing, frame: rulers.frame, labels }}
    label="Printed map of {floor_title(chart.floor)}"
    ruler_size={rulers.size}
  />
}

view PrintedKey(dungeon: Dungeon, floor: Floor) {
  <ol class="entries">
    for entry in entries_on(dungeon, floor) {
      <li class="entry" class.secret={entry.room.is_secret()}>
        <h3>{entry.heading()}<TheirNumber position={entry.position}/></h3>
        <Description entry={entry}/>
      </li>
    }
  </ol>
}
