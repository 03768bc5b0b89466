// This window's three maps and their legend. The screen, the printout and a saved floor all use
// them.
import ../ink/drawing { draw }
import ../ink/legend { Symbol, masters_symbols, party_symbols, players_symbols }
import ../rules/chart { Chart, masters_chart, players_chart }
import ../rules/dungeon { Dungeon }
import ../rules/grid { Floor, floor_count }
import ../rules/party { Party }
import ../rules/party_chart { party_chart, with_party }
import ../rules/showing { Showing }
import ./desk
import ./saved
import ./this_window

pub live charts: List<Chart> = if desk.grown is some(dungeon) {
  charts_for(this_window.showing, dungeon, desk.party)
} else {
  []
}

pub live drawings = @charts.map(draw)

pub live symbols: List<Symbol> = match this_window.showing {
  :her_map => masters_symbols(saved.is_exploring)
  :players_copy => players_symbols
  :party_map => party_symbols(@charts)
  :no_map => []
}

fn charts_for(showing: Showing, dungeon: Dungeon, party: Party?) -> List<Chart> {
  match (showing, party) {
    (:her_map, none) => each_floor(floor => masters_chart(dungeon, floor))
    (:her_map, some(them)) => each_floor(floor => with_party(masters_chart(dungeon, floor), them))
    (:players_copy, _) => each_floor(floor => players_chart(dungeon, floor))
    (:party_map, some(them)) => each_floor(floor => party_chart(dungeon, them, floor))
    (:party_map, none) => panic("a dungeon that's being explored has a party")
    (:no_map, _) => []
  }
}

fn each_floor(chart_of: fn(Floor) -> Chart) -> List<Chart> {
  List.filled_by(floor_count, floor => chart_of(floor))
}
