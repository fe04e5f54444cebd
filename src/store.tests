import time { Date }
import ./calendar { Span }
import ./crops { Crop }
import ./ground { Rect, Shape }
import ./name { Name }
import ./samples { empty_garden, grow, rect, today }
import ./stay { Stay }
import ./troubles { Trouble }

// The proofs stop at the garden that's handed to `encode`. If its file didn't read back, one odd
// name or date would lock the family out of all their records.
test "whatever can be recorded reads back from the file" (
  typed: Text,
  note: Text?,
  area: Rect,
  day: Date,
  years: u8,
  habit: crops.Habit,
  manure: crops.Appetite,
) {
  name = Name.read(typed) else Name("у бани")
  var garden = Garden(Shape { width: area.east, length: area.north })
  garden.draw_bed(name, area)
  garden.set_rest(name, years, true)
  garden.define_crop(Crop { name, family: name, habit, manure })
  garden.row_life = Int(years) + 1
  _ = garden.plant(Stay(garden.crop(name), day, none, day), area, note)
  _ = garden.note_trouble(Trouble { name, families: [name] }, area, day, Int(years) + 1, note)
  _ = garden.strike(garden.spread_manure(area, day, note).number)

  loaded = decode(encode(garden))
  expect loaded.records == garden.records
  expect (loaded.plot, loaded.row_life) == (garden.plot, garden.row_life)
  expect loaded.beds == garden.beds
    and loaded.rests == garden.rests
    and loaded.crops == garden.crops
}

// Each way for the value to lose one named entry, at any depth.
fn with_an_entry_lost(tree: json.Tree) -> List<json.Tree> {
  var results = List<json.Tree>()
  if tree is :object(fields) {
    for at, name in fields.names {
      var without = copy tree
      _ = without.remove(name)
      results.push(without)
      for part in with_an_entry_lost(fields.values[at]) {
        var changed = copy tree
        _ = changed.put(name, part)
        results.push(changed)
      }
    }
  } else if tree is :list(items) {
    for at, item in items {
      for part in with_an_entry_lost(item) {
        var changed = copy items
        changed[at] = part
        results.push(:list(changed))
      }
    }
  }

  results
}

test "a file that loses any one entry is refused, or still has all of the soil's history" {
  var garden = empty_garden()
  grow(edit garden, "currant", "0,0,1x1", "2020-09-20")
  grow(edit garden, "pea", "1,0,1x1", "2026-05-10")
  _ = garden.spread_manure(rect("0,0,2x2"), today())
  wilt = Trouble { name: Name("wilt"), families: [Name("rose")] }
  _ = garden.note_trouble(wilt, rect("0,0,2x2"), today(), 5)

  for edited in with_an_entry_lost(json.decode<json.Tree>(encode(garden))) {
    loaded = decode(edited.json()) catch _ { continue }
    expect loaded.records.size == garden.records.size
    for at, was in garden.records {
      // A record that loses its end only holds its ground for longer.
      now = loaded.records[at]
      expect now == was or now == Record { ..was, span: Span { ..was.span, until: none } }
    }
  }
}

// This is how the first release wrote a garden, but with a shorter list of crops.
const first_release_file = """
  \{"plot":"20x30","beds":\{"gate":"0,0,2x4"},"rests":\{"legume":3},
  "crops":[\{"name":"pea","family":"legume","habit":"annual","manure":"likes"}],
  "row_life":4,"records":[\{"number":1,
  "event":\{"planting":\{"name":"pea","family":"legume","habit":"annual","manure":"dislikes"}},
  "area":"0,0,2x4","span":\{"from":"2026-05-10","until":"2027-01-01"},"is_struck":false}]}
  """

test "a file from the first release still opens" {
  expect "{decode(first_release_file).records[0]}" == "#1 pea at 0,0,2x4, 2026-05-10 to 2027-01-01"
}
