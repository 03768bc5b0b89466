// Which map a window shows. This is what keeps her secrets from the table.
import json { Json }

pub table Audience | label: Str {
  master           | "Game master"
  players          | "Players' copy"
}

pub Audience is Json

// Her own window has the dials, and she chooses whose map is beside them. A window on Show only the
// map faces the players.
pub type Facing = her(Audience) | the_table(had_party_map: Bool)

pub table Showing | audience: Audience {
  her_map         | :master
  players_copy    | :players
  party_map       | :players
  no_map          | :players
}

// The first row that matches wins.
pub table showing_for(facing: Facing, is_exploring: Bool) -> Showing {
  :her(:master)    | _     => :her_map
  _                | true  => :party_map
  :the_table(true) | false => :no_map
  _                | false => :players_copy
}

// The table never sees her map.
claim every had_party_map: Bool {
  every is_exploring: Bool {
    showing_for(:the_table(had_party_map), is_exploring) != :her_map
  }
}

// The players can't unsee a map, so they don't go from the party's to the whole copy.
claim every had_party_map: Bool { showing_for(:the_table(had_party_map), true) == :party_map }
claim showing_for(:the_table(true), false) == :no_map
