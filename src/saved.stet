// The files that a counterexample is saved in.
import io
import json { Json }
import ./drainage { Property }
import ./noise { Source }
import ./picture
import ./slot { Slot }
import ./steps { Step, Trail, outcome }

// All that's needed to make a counterexample again.
pub data Recipe { property: Property, start: Source, steps: List<Step> }

pub Recipe is Json { is_saved = true }

pub fn Recipe.of(property: Property, trail: Trail) -> Recipe {
  claim result.property == property and outcome(result.start, result.steps) == trail.specimen

  Recipe { property, start: trail.start, steps: trail.steps }
}

pub fn Recipe.file_text(self) -> Text { json.pretty(json.encode(self)) + "\n" }

pub fn Recipe.parse(contents: [u8]) -> Recipe { json.decode_saved<Recipe>(contents) }

pub proof fn recipe_reads_back(recipe: Recipe) { claim Recipe.parse(recipe.file_text()) == recipe }

// A draft with these contents was written, and was moved into place.
spec fn has_saved(contents: [u8]) -> Bool {
  any Slot.write_draft(slot, written) returned _ {
    written == contents and Slot.commit(slot) returned _
  }
}

spec fn has_three_drafts() -> Bool {
  Slot.write_draft.calls.size == 3 and Slot.write_draft never failed
}

pub fn save(folder: Path, property: Property, trail: Trail) {
  // It saves the shrunk terrain's grid, and steps that replay to it. Which name each is saved under
  // is only tested.
  claim if succeeds { has_saved(trail.specimen.terrain.grid_text()) }
  claim if succeeds { has_saved(Recipe.of(property, trail).file_text()) }

  // No earlier file is removed or replaced until all three new ones have been written.
  claim before Slot.remove_earlier(_) { has_three_drafts() }
  claim before Slot.commit(_) { has_three_drafts() }
  claim never uses files except [
    files.read,
    io.make_folders,
    io.lock,
    Slot.write_draft,
    Slot.remove_earlier,
    Slot.commit,
    Slot.discard_draft,
  ]

  terrain = trail.specimen.terrain
  ppm = picture.shaded_ppm(terrain, Set.of(property.faulty_cells(terrain)))
  io.make_folders(folder)
  _lock = io.lock("{folder}/")

  grid = Slot.through("{folder}/grid.txt")
  image = Slot.through("{folder}/terrain.ppm")
  recipe = Slot.at("{folder}/steps.json")
  slots = [grid, image, recipe]

  // A run that was killed may have left its drafts.
  for slot in slots { slot.discard_draft() }

  {
    grid.write_draft(terrain.grid_text())
    image.write_draft(ppm)
    recipe.write_draft(Recipe.of(property, trail).file_text())

    // Earlier steps go first and the new ones come last, so that whatever interrupts this, steps
    // are never left beside a grid that they don't replay to.
    recipe.remove_earlier()
    grid.commit()
    image.commit()
    recipe.commit()
  } catch e {
    // The failure to report is the first one.
    for slot in slots {
      slot.discard_draft() catch _ {}
    }

    fail e
  }
}
