import ./recipe { OpenRecipe, Recipe }

fn work(seed: Int) -> Work {
  Work { recipe: Recipe { open: OpenRecipe { seed: u32(seed) } } }
}

test "the last hundred changes can be undone, and then redone" {
  var history = History {}
  for seed in 0..130 { history.record(work(seed)) }
  for seed in reverse 30..130 { expect history.undo(work(seed + 1)) == work(seed) }
  expect history.undo(work(30)) is none
  for seed in 30..130 { expect history.redo(work(seed)) == work(seed + 1) }
  expect history.redo(work(130)) is none
}
