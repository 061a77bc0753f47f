// Recipes that are small enough to work through by hand, and inputs for generated tests.
import ./grid { Direction }
import ./pads { Pad }
import ./recipes { Recipe }
import ./strokes { Color, Stroke }

// The pattern of Koch's snowflake, which is a line with a peak in its middle.
pub fn peak(color: Color) -> List<Stroke> {
  [
    Stroke(0, 0, :east, color),
    Stroke(1, 0, :northeast, color),
    Stroke(1, 1, :southeast, color),
    Stroke(2, 0, :east, color),
  ]
}

pub fn straight(color: Color) -> List<Stroke> { List.filled_by(3, q => Stroke(q, 0, :east, color)) }

pub const line_seed: List<Stroke> = [Stroke(0, 0, :east, :ice)]

// An ice stroke on each of a pad's edges.
pub fn strokes_all_over(pad: Pad) -> List<Stroke> {
  pad.edges().map(edge => Stroke { start: edge.start, direction: edge.direction, color: :ice })
}

pub type Near = Int where -2 <= it <= 2

// Strokes that are generated this close together often overlap.
pub data NearStroke { q: Near, r: Near, direction: Direction, color: Color }
pub type Few = List<NearStroke> where it.size <= 4
pub data AnyRecipe { ice: Few, rose: Few, gold: Few }

pub fn NearStroke.stroke(self) -> Stroke { Stroke(@q, @r, @direction, @color) }
pub fn strokes_of(few: [NearStroke]) -> List<Stroke> { few.map(near => near.stroke()) }

pub fn AnyRecipe.recipe(self) -> Recipe {
  Recipe { ice: strokes_of(@ice), rose: strokes_of(@rose), gold: strokes_of(@gold) }
}

// The secret of the first chamber.
pub fn fern() -> List<Stroke> {
  straight(:ice) + [Stroke(2, 0, :northeast, :ice), Stroke(2, 0, :southeast, :ice)]
}

// From `ice_then_rose`, this grows an ice line under a rose one in every generation.
pub fn overlapping_recipe() -> Recipe {
  Recipe {
    ice: [Stroke(0, 0, :east, :ice), Stroke(3, 0, :east, :ice)],
    rose: [Stroke(0, 0, :east, :rose)],
  }
}

pub fn ice_then_rose() -> List<Stroke> { [Stroke(0, 0, :east, :ice), Stroke(1, 0, :east, :rose)] }
