// Who this window faces, and so which map it shows. Each window remembers its own, so one that
// faces the table still does after a reload.
import storage
import ../rules/showing { Audience, Facing, showing_for }
import ./saved

live her_choice = storage.slot("audience", Audience.master, area: :session)
live only_the_map = storage.slot("presenting", false, area: :session)
live had_party_map = storage.slot("had_party_map", false, area: :session)

live facing: Facing = if @only_the_map.value {
  :the_table(@had_party_map.value)
} else {
  :her(@her_choice.value)
}

// Views go by these, and never work out for themselves what may be shown.
pub live faces_table = @facing is :the_table(_)
pub live showing = showing_for(@facing, saved.is_exploring)
pub live audience = @showing.audience

// Exploring can be ended from any window, but only a press in this one forgets that it had the map.
task note_party_map {
  run while @faces_table and @showing == :party_map

  @had_party_map.set(true)
}

pub fn show_to(reader: Audience) { @her_choice.set(reader) }
pub fn show_only_the_map() { @only_the_map.set(true) }
pub fn show_whole_copy() { @had_party_map.set(false) }

pub fn bring_back_dials() {
  @only_the_map.set(false)
  @had_party_map.set(false)
}
