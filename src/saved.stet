// The files that a counterexample is saved in.
import io
import json { Json }
import ./checker { Failure }
import ./drainage { Property }
import ./noise { Source }
import ./picture
import ./slot { Slot }
import ./steps { Step, Trail, outcome }
import ./terrain { Cell }

// What a counterexample breaks.
pub type Broken = property(Property) | check(Failure)

pub fn Broken.label(self) -> Text {
  match self {
    :property(property) => property.label()
    :check(failure) => "the check ({failure.label()})"
  }
}

// All that's needed to make a counterexample again. People pass these around, so a checker's
// command has no place here.
pub data Recipe { property: Property?, failure: Failure?, start: Source, steps: List<Step> }
  where (property is none) != (failure is none), "needs either a property or a failure"

pub Recipe is Json { is_saved = true }

pub fn Recipe.of(broken: Broken, trail: Trail) -> Recipe {
  claim result.broken() == broken and outcome(result.start, result.steps) == trail.specimen

  Trail { start, steps, .. } = trail
  match broken {
    :property(property) => Recipe { property, failure: none, start, steps }
    :check(failure) => Recipe { property: none, failure, start, steps }
  }
}

pub fn Recipe.broken(self) -> Broken {
  if @property is some(property) { return :property(property) }
  :check(@failure else never)
}

pub fn Recipe.file_text(self) -> Text { json.pretty(json.encode(self)) + "\n" }

pub fn Recipe.parse(contents: [u8]) -> Recipe { json.decode_saved<Recipe>(contents) }

pub proof fn recipe_reads_back(recipe: Recipe) { claim Recipe.parse(recipe.file_text()) == recipe }

// A draft with these contents was written, and was moved into place.
spec fn has_saved(contents: [u8]) -> Bool {
  any Slot.write_draft(slot, written) returned _ {
    written == contents and Slot.commit(slot) returned _
  }
}

spec fn has_three_drafts() -> Bool {
  Slot.write_draft.calls.size == 3 and Slot.write_draft never failed
}

// The picture gets a dot on each of the `marked` cells.
pub fn save(folder: Path, broken: Broken, trail: Trail, marked: Set<Cell>) {
  // It saves the shrunk terrain's grid, and steps that replay to it. Which name each is saved under
  // is only tested.
  claim if succeeds { has_saved(trail.specimen.terrain.grid_text()) }
  claim if succeeds { has_saved(Recipe.of(broken, trail).file_text()) }

  // No earlier file is removed or replaced until all three new ones have been written.
  claim before Slot.remove_earlier(_) { has_three_drafts() }
  claim before Slot.commit(_) { has_three_drafts() }
  claim never uses files except [
    files.read,
    io.make_folders,
    io.lock,
    Slot.write_draft,
    Slot.remove_earlier,
    Slot.commit,
    Slot.discard_draft,
  ]

  terrain = trail.specimen.terrain
  ppm = picture.shaded_ppm(terrain, marked)
  io.make_folders(folder)
  _lock = io.lock("{folder}/")

  grid = Slot.at(folder, "grid.txt")
  image = Slot.at(folder, "terrain.ppm")
  recipe = Slot.at(folder, "steps.json")
  slots = [grid, image, recipe]

  // A run that was killed may have left its drafts.
  for slot in slots { slot.discard_draft() }

  {
    grid.write_draft(terrain.grid_text())
    image.write_draft(ppm)
    recipe.write_draft(Recipe.of(broken, trail).file_text())

    // Earlier steps go first and the new ones come last, so that whatever interrupts this, steps
    // are never left beside a grid that they don't replay to.
    recipe.remove_earlier()
    grid.commit()
    image.commit()
    recipe.commit()
  } catch e {
    // The failure to report is the first one.
    for slot in slots {
      slot.discard_draft() catch _ {}
    }

    fail e
  }
}
