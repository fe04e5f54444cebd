import time { Date }
import ./crops { Crop }
import ./ground { Rect, Shape }
import ./name { Name }
import ./stay { Stay }
import ./troubles { Trouble }

// The proofs stop at the garden that's handed to `encode`. If its file didn't read back, one odd
// name or date would lock the family out of all their records.
test "whatever can be recorded reads back from the file" (
  typed: Text,
  note: Text?,
  area: Rect,
  day: Date,
  years: u8,
  habit: crops.Habit,
  manure: crops.Appetite,
) {
  name = Name.read(typed) else Name("у бани")
  var garden = Garden(Shape { width: area.east, length: area.north })
  garden.draw_bed(name, area)
  garden.set_rest(name, years, true)
  garden.define_crop(Crop { name, family: name, habit, manure })
  garden.row_life = Int(years) + 1
  _ = garden.plant(Stay(garden.crop(name), day, none, day), area, note)
  _ = garden.note_trouble(Trouble { name, families: [name] }, area, day, Int(years) + 1, note)
  _ = garden.strike(garden.spread_manure(area, day, note).number)

  loaded = decode(encode(garden))
  expect loaded.records == garden.records
  expect (loaded.plot, loaded.row_life) == (garden.plot, garden.row_life)
  expect loaded.beds == garden.beds
    and loaded.rests == garden.rests
    and loaded.crops == garden.crops
}
