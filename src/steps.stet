// The steps that shrink a terrain, and the record of them that lets it be made again.
import json { Json }
import ./basins { cut_adds_no_basin, flattening_adds_no_basin, flattening_adds_no_minimum }
import ./cut { Cut, can_cut, cut_out, is_cut }
import ./flatten { can_flatten, flattened, is_flattening }
import ./noise { Octaves, Source, Window }
import ./terrain { Cell, Direction, Terrain }

pub type Step =
  | keep_octaves(Octaves)  // drop the finest octaves, and leave this many
  | narrow(Window)         // keep only this part of the landscape
  | flatten(Flattening)
  | cut_row(Int)
  | cut_column(Int)

pub Step is Json { casing = :kebab }

pub fn Step.cut(self) -> Cut? {
  match self {
    :cut_row(y) => Cut.row(y)
    :cut_column(x) => Cut.column(x)
    else => none
  }
}

// The cell is counted from the corner of the terrain as it stands.
pub data Flattening is Json { cell: Cell, toward: Direction }

// A terrain on its way to being shrunk.
pub type Specimen {
  pub readonly source: Source,
  pub readonly terrain: Terrain,
  pub readonly is_edited: Bool,  // whether it's been flattened or cut
}
  // Flattening starts from the source's own terrain.
  claim @source.generate_if_fits() is some(original) and (@is_edited or @terrain == original)

pub Specimen is Equal

pub fn Specimen.new(source: Source) -> Specimen {
  proved require source.fits()
  claim result.source == source and not result.is_edited

  Specimen { source, terrain: source.generate(), is_edited: false }
}

pub spec fn is_no_larger(after: Specimen, before: Specimen) -> Bool {
  after.source.octaves <= before.source.octaves
    and after.terrain.width <= before.terrain.width
    and after.terrain.height <= before.terrain.height
}

// Octaves can't come back, the window can't leave its ground, a cell can only be lowered, and a cut
// has to take some cells and leave some.
pub spec fn is_allowed(step: Step, specimen: Specimen) -> Bool {
  Specimen { source, terrain, is_edited, .. } = specimen
  match step {
    :keep_octaves(octaves) => not is_edited and octaves <= source.octaves
    :narrow(Window { x, y, width, height }) => not is_edited
      and source.window.covers(x, y)
      and source.window.covers(x + width - 1, y + height - 1)
    :flatten(Flattening { cell, toward }) => terrain.has(cell)
      and terrain.has(cell.neighbour(toward))
      and terrain.at(cell.neighbour(toward)) < terrain.at(cell)
    :cut_row(y) => terrain.has(Cell { x: 0, y }) and terrain.height != 1
    :cut_column(x) => terrain.has(Cell { x, y: 0 }) and terrain.width != 1
  }
}

// Takes a step, or returns none if it isn't allowed. Shrinking and replaying both go through here.
pub fn Specimen.after(self, step: Step) -> Specimen? {
  claim (result is not none) == is_allowed(step, self)
  claim if result is some(next) { is_no_larger(next, self) }
  claim if result is some(next) and step is :flatten(move) {
    is_flattening(@terrain, next.terrain, move.cell, move.cell.neighbour(move.toward))
      and flattening_adds_no_minimum(@terrain, next.terrain)
      and flattening_adds_no_basin(@terrain, next.terrain)
  }

  claim if result is some(next) and step is :cut_row(y) { is_cut(@terrain, next.terrain, :row(y)) }
  claim if result is some(next) and step is :cut_column(x) {
    is_cut(@terrain, next.terrain, :column(x))
  }

  // A step changes only what it names.
  claim if result is some(next) {
    next.is_edited == (step is :flatten(_) | :cut_row(_) | :cut_column(_))
      and next.source == match step {
        :keep_octaves(octaves) => Source { ..@source, octaves }
        :narrow(window) => Source { ..@source, window }
        :flatten(_) | :cut_row(_) | :cut_column(_) => @source
      }
  }

  // Generating the terrain again would undo any flattening or cut, so those steps have to come
  // first.
  match step {
    :keep_octaves(octaves) => {
      if @is_edited or octaves > @source.octaves { return none }
      Specimen(Source { ..@source, octaves })
    }
    :narrow(window) => {
      if @is_edited or not @source.window.contains(window) { return none }
      Specimen(Source { ..@source, window })
    }
    :flatten(Flattening { cell, toward }) => {
      if not can_flatten(@terrain, cell, toward) { return none }
      terrain = flattened(@terrain, cell, toward)
      Specimen { source: @source, terrain, is_edited: true }
    }
    :cut_row(y) => @after_cut(:row(y))
    :cut_column(x) => @after_cut(:column(x))
  }
}

fn Specimen.after_cut(self, cut: Cut) -> Specimen? {
  if not can_cut(@terrain, cut) { return none }
  Specimen { source: @source, terrain: cut_out(@terrain, cut), is_edited: true }
}

// What these steps make of the terrain that `start` generates, or none if one isn't allowed.
pub spec fn outcome(start: Source, steps: [Step]) -> Specimen? {
  last = steps.last()
    else return Specimen { source: start, terrain: try start.generate_if_fits(), is_edited: false }

  (try outcome(start, steps[..steps.size - 1])).after(last)
}

// None of the cuts among these steps adds a basin to the terrain just before it.
pub spec fn each_cut_adds_no_basin(start: Source, steps: [Step]) -> Bool {
  last = steps.last() else return true
  earlier = steps[..steps.size - 1]
  each_cut_adds_no_basin(start, earlier)
    and if last.cut() is some(cut) {
      outcome(start, earlier) is some(before)
        and before.after(last) is some(next)
        and cut_adds_no_basin(before.terrain, cut, next.terrain)
    }
}

// A specimen, with the steps that led to it.
pub type Trail {
  pub readonly start: Source,
  pub readonly steps: List<Step>,
  pub readonly specimen: Specimen,
}
  claim outcome(@start, @steps) == @specimen
  claim each_cut_adds_no_basin(@start, @steps)

// The property fails on the generated terrain, and again after each step.
pub spec fn fails_throughout(trail: Trail, holds: readonly fn(Terrain) -> Bool) -> Bool {
  every count in 0..=trail.steps.size {
    outcome(trail.start, trail.steps[..count]) is some(specimen) and not holds(specimen.terrain)
  }
}

pub fn Trail.new(start: Source) -> Trail {
  proved require start.fits()
  claim result.start == start and result.steps.is_empty()

  Trail { start, steps: [], specimen: Specimen(start) }
}

// `next` is passed in because the caller has already made it, to try the step out.
pub fn Trail.record(edit self, step: Step, take next: Specimen) {
  proved require @specimen.after(step) == next
  proved require if step.cut() is some(cut) {
    cut_adds_no_basin(@specimen.terrain, cut, next.terrain)
  }

  claim @start == old @start and @steps == old @steps + [step] and @specimen == old next

  @steps.push(step)
  @specimen = next
}

// Steps are numbered from 1.
pub data ForbiddenStep { number: Int }

pub ForbiddenStep is Shown {
  fn text(self) -> LogLine { "step {@number} isn't allowed on the terrain before it" }
}

pub fn replay(start: Source, steps: [Step]) -> Specimen {
  claim succeeds == (outcome(start, steps) is not none)
  claim if succeeds { result == outcome(start, steps) }

  start.check_size()
  var specimen = Specimen(start)
  for index, step in steps {
    invariant outcome(start, steps[..index]) == specimen

    specimen = specimen.after(step) else fail ForbiddenStep { number: index + 1 }
  }

  specimen
}
