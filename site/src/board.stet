// The middle of the page: the map, and the choice of which one to show.
import extra/zoomable { Zoomable }
import widgets/tabs
import ./journey { Journey }
import ./map { InkedMap }
import ./overlay { Overlay }
import ./rules/dungeon { Dungeon }
import ./rules/grid { Floor }
import ./rules/guide { directions }
import ./rules/names { exploring_stopped, floor_title, not_reached }
import ./rules/showing { Audience }
import ./rules/story { story_of }
import ./stack { Stack }
import ./state/choice
import ./state/desk
import ./state/maps
import ./state/this_window

const floors: List<Floor?> = [0, 1, 2, none]

pub view Board() {
  <main class="board">
    if desk.grown is some(dungeon) {
      <Floors dungeon={dungeon}/>
    } else if this_window.faces_table {
      <div class="empty"><MapOrWhyNot/><BringBackDials/></div>
    } else {
      <p class="empty" role="alert">
        "The pinned rooms couldn't all be joined up. Regrow to try again, or Undo. If that keeps happening, unpin them and regrow."
      </p>
    }
  </main>
}

view Floors(dungeon: Dungeon) {
  live tale = story_of(dungeon.seed)

  <hgroup class="cartouche"><h2>{@tale.title}</h2><p>{@tale.rumor}</p></hgroup>
  <div class="board-bar">
    <tabs.Tabs
      id="floors"
      aria-label="Floors"
      items={floors}
      selected={if choice.is_stacked { none } else { some(choice.floor) }}
      on.select={choice.show_floor(value)}
    >
      view label(tab) {
        if tab is some(floor) { {floor_title(floor)} } else { "All three" }
      }
    </tabs.Tabs>
    if this_window.faces_table {
      <BringBackDials/>
    } else {
      <AudienceSwitch/>
    }
  </div>
  <tabs.Panel id="floors" class="paper"><MapOrWhyNot/></tabs.Panel>
  if this_window.audience == :master { <Discoveries dungeon={dungeon}/> }
}

view MapOrWhyNot() {
  if this_window.showing == :no_map {
    <ExploringStopped/>
  } else if desk.grown is some(dungeon) {
    <ChosenMap dungeon={dungeon}/>
  } else {
    <p>"There's no map to show."</p>
  }
}

view ChosenMap(dungeon: Dungeon) {
  <Zoomable label="Map" fills={true} most={4.0}>
    if choice.is_stacked {
      <Stack charts={maps.charts} drawings={maps.drawings} on.choose={choice.show_floor(value)}/>
    } else if maps.drawings.get(choice.floor) is some(drawing) {
      notice = if maps.charts[choice.floor].is_blank() { ". {not_reached}" } else { "" }
      <InkedMap drawing={drawing} label="Map of {floor_title(choice.floor)}{notice}">
        if this_window.audience == :master { <Overlay dungeon={dungeon} floor={choice.floor}/> }
      </InkedMap>
    }
  </Zoomable>
}

view ExploringStopped() {
  <div class="empty stopped">
    <p role="status">{exploring_stopped}</p>
    <button on.click={this_window.show_whole_copy()}>"Show the whole players' copy"</button>
    <small>"That includes the rooms that the party hasn't seen."</small>
  </div>
}

view BringBackDials() {
  <button class="ghost small" on.click={this_window.bring_back_dials()}>
    "Bring back the dials"
  </button>
}

view AudienceSwitch() {
  <div class="segmented" role="group" aria-label="Whose map">
    for reader in Audience.all {
      <button
        class="small"
        aria-pressed={this_window.audience == reader}
        on.click={this_window.show_to(reader)}
      >
        {reader.label}
      </button>
    }
  </div>
}

view Discoveries(dungeon: Dungeon) {
  <section class="discoveries">
    <header>
      <h3>"Order of discoveries"</h3>
      <p role="status">
        if choice.position is some(position) {
          {directions(dungeon, position)}
        } else {
          "Choose a room to trace the way to it."
        }
      </p>
    </header>
    <div>
      <Journey dungeon={dungeon} chosen={choice.position} on.choose={choice.choose(value)}/>
    </div>
  </section>
}
