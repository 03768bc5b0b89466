// This window's three maps and their legend. The screen, the printout and a saved floor all use
// them.
import ../ink/drawing { draw }
import ../ink/legend { Symbol, masters_symbols, party_symbols, players_symbols }
import ../rules/chart { Chart, masters_chart, players_chart }
import ../rules/dungeon { Dungeon }
import ../rules/grid { floor_count }
import ../rules/party { Party }
import ../rules/party_chart { party_chart, with_party }
import ./desk
import ./saved
import ./this_window { Audience }

pub live charts: List<Chart> = if not this_window.is_map_withheld and desk.grown is some(dungeon) {
  charts_for(this_window.audience, dungeon, desk.party)
} else {
  []
}

pub live drawings = @charts.map(draw)

pub live symbols: List<Symbol> = match this_window.audience {
  :master => masters_symbols(saved.is_exploring)
  :players if saved.is_exploring => party_symbols(@charts)
  :players => players_symbols
}

fn charts_for(reader: Audience, dungeon: Dungeon, explorers: Party?) -> List<Chart> {
  List.filled_by(floor_count, level => match (reader, explorers) {
    (:master, none) => masters_chart(dungeon, level)
    (:master, some(them)) => with_party(masters_chart(dungeon, level), them)
    (:players, none) => players_chart(dungeon, level)
    (:players, some(them)) => party_chart(dungeon, them, level)
  })
}
