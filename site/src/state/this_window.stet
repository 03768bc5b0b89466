// Whether this window faces the table, and which map it shows. Each window remembers its own, so
// one that faces the table still does after a reload.
import json { Json }
import storage
import ./saved

pub table Audience | label: Str {
  master           | "Game master"
  players          | "Players' copy"
}

pub Audience is Json

live saved_audience = storage.slot("audience", Audience.master, area: :session)
live saved_presenting = storage.slot("presenting", false, area: :session)
pub live faces_table = @saved_presenting.value
pub live audience: Audience = if @faces_table { :players } else { @saved_audience.value }

// The players can't unsee a map, so a window that has shown them the party's has none when the
// exploring ends. That can happen in any window, and only a press in this one lets it go on.
live had_party_map = storage.slot("had_party_map", false, area: :session)
pub live is_map_withheld = @faces_table and @had_party_map.value and not saved.is_exploring

task note_party_map {
  run while @faces_table and saved.is_exploring

  @had_party_map.set(true)
}

pub fn show_to(reader: Audience) { @saved_audience.set(reader) }
pub fn show_only_the_map() { @saved_presenting.set(true) }
pub fn show_whole_copy() { @had_party_map.set(false) }

pub fn bring_back_dials() {
  @saved_presenting.set(false)
  @had_party_map.set(false)
}
