// The files that a counterexample is saved in.
import io
import json { Json }
import ./drainage { Property }
import ./noise { Source }
import ./picture
import ./steps { Step, Trail, outcome }

// All that's needed to make a counterexample again.
pub data Recipe { property: Property, start: Source, steps: List<Step> }

pub Recipe is Json { is_saved = true }

pub fn Recipe.of(property: Property, trail: Trail) -> Recipe {
  claim result.property == property and outcome(result.start, result.steps) == trail.specimen

  Recipe { property, start: trail.start, steps: trail.steps }
}

pub fn Recipe.file_text(self) -> Text { json.pretty(json.encode(self)) + "\n" }

pub fn Recipe.parse(contents: [u8]) -> Recipe { json.decode_saved<Recipe>(contents) }

pub proof fn recipe_reads_back(recipe: Recipe) { claim Recipe.parse(recipe.file_text()) == recipe }

pub fn save(folder: Path, property: Property, trail: Trail) {
  // It saves the shrunk terrain's grid, and steps that replay to it. Which name each is saved under
  // is only tested.
  claim if succeeds {
    any io.save(_, contents, _) returned _ { contents == trail.specimen.terrain.grid_text() }
  }

  claim if succeeds {
    any io.save(_, contents, _) returned _ { contents == Recipe.of(property, trail).file_text() }
  }

  terrain = trail.specimen.terrain
  ppm = picture.shaded_ppm(terrain, Set.of(property.faulty_cells(terrain)))
  io.make_folders(folder)
  _lock = io.lock("{folder}/")

  // Earlier steps go first and the new ones come last, so that whatever interrupts this, steps are
  // never left beside a grid that they don't replay to.
  io.remove("{folder}/steps.json")
  io.save("{folder}/grid.txt", terrain.grid_text())
  io.save("{folder}/terrain.ppm", ppm)
  io.save("{folder}/steps.json", Recipe.of(property, trail).file_text())
}
