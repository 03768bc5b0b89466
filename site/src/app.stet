import ./ink/drawing { draw }
import ./map { InkedMap }
import ./rules/chart { masters_chart }
import ./rules/dungeon { grow }
import ./rules/recipe { Recipe }

view Page() {
  if grow(Recipe {}) is some(grown) {
    for floor in 0..3 {
      <InkedMap drawing={draw(masters_chart(grown, floor))} label="Floor {floor + 1}"/>
    }
  }
}
