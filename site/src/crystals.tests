import ./grid { origin }
import ./samples { Few, strokes_of }

test "gold covers rose, and rose covers ice, whichever way they point" {
  ice = Stroke(0, 0, :east, :ice)
  rose = Stroke(1, 0, :west, :rose)
  gold = Stroke(0, 0, :east, :gold)
  expect flatten([rose, ice]).values() == [:rose]
  expect flatten([ice, gold, rose]).values() == [:gold]
  expect flatten([rose]).keys() == [Edge(origin, :east)]
}

test "the order of the lines and their arrows make no difference" (few: Few) {
  lines = strokes_of(few)
  expect flatten(lines) == flatten(lines.reversed().map(line => line.reversed()))
}
