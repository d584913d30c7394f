// The files that a counterexample is saved in.
import io
import json { Json }
import ./drainage { Property }
import ./noise { Source }
import ./picture
import ./steps { Step, Trail }

// All that's needed to make a counterexample again.
pub data Recipe { property: Property, start: Source, steps: List<Step> }

pub Recipe is Json { is_saved = true }

pub fn steps_file(property: Property, trail: Trail) -> Text {
  json.pretty(json.encode(Recipe { property, start: trail.start, steps: trail.steps })) + "\n"
}

pub fn save(folder: Path, property: Property, trail: Trail) {
  terrain = trail.specimen.terrain
  ppm = picture.shaded_ppm(terrain, Set.of(property.faulty_cells(terrain)))
  io.make_folders(folder)
  _lock = io.lock("{folder}/")

  // Earlier steps go first and the new ones come last, so that whatever interrupts this, steps are
  // never left beside a grid that they don't replay to.
  io.remove("{folder}/steps.json")
  io.save("{folder}/grid.txt", terrain.grid_text())
  io.save("{folder}/terrain.ppm", ppm)
  io.save("{folder}/steps.json", steps_file(property, trail))
}
