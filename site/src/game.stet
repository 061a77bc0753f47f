// The chamber that the player is in, and their notebooks, which the browser keeps.
import storage
import ./chambers { Number }
import ./notebooks { Notebook }
import ./strokes { Stroke }

live saved = storage.slot("notebooks", Map<Number, Notebook>())

pub var number: Number = 1
pub live level = chambers.level(@number)
pub live chamber = chambers.generate(@number)
pub live notebook = @saved.value.get(@number) else Notebook()

pub fn record_seed(seed: [Stroke]) { write(it => it.record_seed(seed)) }

fn write(change: pure fn(edit Notebook)) {
  current = @number
  @saved.change(all => change(edit all.get_or_insert(current, Notebook())))
}
