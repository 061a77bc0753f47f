// Shares out the sky among the flakes of a still blizzard.
import random { Rng }

// The picture has at least this many flakes, however few seeds were tried.
const usual_count = 36

// A rectangle of the sky, in whole pixels.
pub data Patch { left: Int = 0, top: Int = 0, width: Int, height: Int }

// A square that one flake has to itself.
pub data Plot { kind: Int, patch: Patch }

spec fn Patch.holds(self, inner: Patch) -> Bool {
  @left <= inner.left <= inner.left + inner.width <= @left + @width
    and @top <= inner.top <= inner.top + inner.height <= @top + @height
}

spec fn are_apart(a: Patch, b: Patch) -> Bool {
  a.left + a.width <= b.left
    or b.left + b.width <= a.left
    or a.top + a.height <= b.top
    or b.top + b.height <= a.top
}

pub fn share_out(kind_count: Int, width: Int, height: Int) -> List<Plot> {
  require kind_count > 0 and width > 0 and height > 0
  claim result.size >= kind_count and every kind in 0..kind_count { result[kind].kind == kind }
  claim every plot in result {
    0 <= plot.kind < kind_count and Patch { width, height }.holds(plot.patch)
  }

  claim every plot in result { plot.patch.width == plot.patch.height }
  claim every i, plot in result {
    every j in 0..i { are_apart(result[j].patch, plot.patch) }
  }

  grid = cells(max(usual_count, kind_count), width, height)
  var rng = random.new(grid.size), plots = List<Plot>()
  for i, cell in grid {
    invariant plots.size == i
    invariant every j, plot in plots {
      grid[j].holds(plot.patch) and (j >= kind_count or plot.kind == j)
    }

    kind = if i < kind_count { i } else { rng.below(kind_count) }
    plots.push(Plot { kind, patch: square_in(edit rng, cell) })
  }

  plots
}

// Cuts the sky into `count` cells or a few more, which are about as wide as they're high.
fn cells(count: Int, sky_width: Int, sky_height: Int) -> List<Patch> {
  proved require count > 0 and sky_width > 0 and sky_height > 0
  claim result.size >= count
  claim every cell in result { Patch { width: sky_width, height: sky_height }.holds(cell) }
  claim every i, cell in result {
    every j in 0..i { are_apart(result[j], cell) }
  }

  var columns = 1
  while columns * columns * sky_height < count * sky_width { columns += 1 }
  rows = count.ceil_div(columns)
  (width, height) = (sky_width / columns, sky_height / rows)

  var grid = List<Patch>()
  for row in 0..rows {
    invariant grid.size == row * columns

    for column in 0..columns {
      invariant every cell in grid { Patch { width: sky_width, height: sky_height }.holds(cell) }

      // The cells so far are in the rows above, or to the left in this one.
      invariant every cell in grid {
        cell.top + cell.height <= row * height
          or (cell.top + cell.height <= (row + 1) * height
            and cell.left + cell.width <= column * width)
      }

      grid.push(Patch { left: column * width, top: row * height, width, height })
    }
  }

  grid
}

// Its size and its place vary, so that the picture doesn't look ruled.
fn square_in(edit rng: Rng, cell: Patch) -> Patch {
  proved require cell.width >= 0 and cell.height >= 0
  claim cell.holds(result) and result.width == result.height

  room = min(cell.width, cell.height)
  side = room - rng.below(room / 3 + 1)
  Patch {
    left: cell.left + rng.below(cell.width - side + 1),
    top: cell.top + rng.below(cell.height - side + 1),
    width: side,
    height: side,
  }
}
