// The colored lines that seeds, patterns and crystals are made of.
import json { Json }
import ./grid { Direction, Edge, Point }

// Where lines overlap, a later color covers an earlier one.
pub table Color | label: Str {
  ice           | "Ice"
  rose          | "Rose"
  gold          | "Gold"
}

Color is Json

pub fn Color.covers(self, other: Color) -> Bool { Int(self) > Int(other) }

claim Color.gold.covers(:rose) and Color.gold.covers(:ice) and Color.rose.covers(:ice)

claim every a: Color {
  every b: Color { not (a.covers(b) and b.covers(a)) }
}

// A line one step long. It has an arrow, since the pattern that replaces it may be lopsided.
pub data Stroke { start: Point, direction: Direction, color: Color }
Stroke is Json

pub fn Stroke.new(q: Int, r: Int, direction: Direction, color: Color) -> Stroke {
  Stroke { start: Point(q, r), direction, color }
}

pub fn Stroke.end(self) -> Point { @start.neighbor(@direction) }

pub fn Stroke.edge(self) -> Edge {
  claim (result.start, result.end()) == (@start, @end())
    or (result.start, result.end()) == (@end(), @start)

  Edge(@start, @direction)
}

pub fn Stroke.reversed(self) -> Stroke {
  claim result.edge() == @edge() and result.end() == @start

  Stroke { ..self, start: @end(), direction: @direction.opposite() }
}

// Turns the stroke about the origin, and then moves it by `offset`.
pub fn Stroke.placed(self, offset: Point, turn: Direction) -> Stroke {
  Stroke { ..self, start: offset.plus(@start.turned(turn)), direction: @direction.turned(turn) }
}
