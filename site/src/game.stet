// The chamber that the player is in, and their notebooks, which the browser keeps.
import storage
import ./chambers { Number }
import ./notebooks { Notebook }
import ./pads { Pad }
import ./strokes { Color, Stroke }

const save_key = "notebooks"

live saved = storage.slot(save_key, Map<Number, Notebook>(), from_text: notebooks.read_saved)

// A tab starts in the chamber that was entered last, and then goes its own way.
live last_entered = storage.slot("chamber", Number(1))
pub var number: Number = @last_entered.value

pub live all_notebooks = @saved.value
pub live level = chambers.level(@number)
pub live chamber = chambers.generate(@number)
pub live notebook = @all_notebooks.get(@number) else Notebook()

// Another tab's changes don't count.
pub var last_changed: Pad? = none

pub fn is_save_damaged() -> Bool {
  Storage.get(:local, save_key) is some(text) and notebooks.read_in_full(text) is none
}

pub fn move_to(chosen: Number) {
  @number = chosen
  @last_entered.set(chosen)
}

pub fn sketch_seed(seed: [Stroke]) {
  @last_changed = :seed
  write(it => it.sketch_seed(seed))
}

pub fn sketch(color: Color, pattern: [Stroke]) {
  @last_changed = :bench
  write(it => it.sketch(color, pattern))
}

pub fn shelve(seed: [Stroke]) { write(it => it.shelve(seed)) }
pub fn take_off(seed: [Stroke]) { write(it => it.take_off(seed)) }
pub fn count_hint() { write(it => it.count_hint()) }

pub fn try_lock() {
  current = @chamber
  write(it => it.try_lock(current))
}

fn write(change: pure fn(edit Notebook)) {
  current = @number
  @saved.change(all => change(edit all.get_or_insert(current, Notebook())))
}
