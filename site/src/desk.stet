// The page's state.
import ./ink/drawing { draw }
import ./rules/chart { Chart, masters_chart, players_chart }
import ./rules/dungeon { Dungeon, grow }
import ./rules/grid { Floor, floor_count }
import ./rules/work { Dial, Work }

pub table Audience | label: Str {
  master           | "Game master"
  players          | "Players' copy"
}

pub var current = Work {}
pub var audience = Audience.master
pub var floor: Floor = 0

live recipe = @current.recipe

// This is none if the pinned rooms can't be joined up.
pub live grown = grow(@recipe)

pub live charts: List<Chart> = if @grown is some(dungeon) {
  charts_for(@audience, dungeon)
} else {
  []
}

pub live drawings = @charts.map(draw)

fn charts_for(reader: Audience, dungeon: Dungeon) -> List<Chart> {
  List.filled_by(floor_count, level => match reader {
    :master => masters_chart(dungeon, level)
    :players => players_chart(dungeon, level)
  })
}

pub fn turn(dial: Dial, value: Int) { @current.turn(dial, value) }
pub fn regrow() { @current.regrow(u32(Random.below(1_000_000_000))) }
pub fn show_floor(chosen: Floor) { @floor = chosen }
pub fn show_to(reader: Audience) { @audience = reader }
