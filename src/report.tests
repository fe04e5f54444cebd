import ./name { Name }
import ./samples { empty_garden, rect, today }
import ./troubles { Trouble }

type YearsAgo = Int where 0 <= it <= 8
type Lasts = Int where 1 <= it <= 8
type Plant = strawberry | raspberry | currant | potato | pea
type Past = grew(Plant) | trouble

data Happening { what: Past, years_ago: YearsAgo, lasts: Lasts? }

type Happenings = List<Happening> where it.size <= 20

fn new_year(year: Int) -> Date {
  Date.of(year, 1, 1) else panic("the year is in the calendar")
}

// Each happening gets a square metre of its own, along the plot's south edge.
fn garden_after(happenings: Happenings) -> Garden {
  var garden = empty_garden()
  for at, happening in happenings {
    area = rect("{at},0,1x1")
    from = new_year(today().year - happening.years_ago)
    until = happening.lasts.map(years => new_year(from.year + years))
    _ = match happening.what {
      :grew(plant) =>
        garden.plant(Stay(garden.crop(Name(plant.name)), from, until, until else from), area)
      :trouble => garden.note_trouble(
        Trouble { name: Name("wet"), families: [] },
        area,
        from,
        happening.lasts,
      )
    }
  }

  garden
}

test "a bed is fit as soon as the obstacle that was named for it has gone" (
  happenings: Happenings,
  plant: Plant,
) {
  garden = garden_after(happenings)
  bed = rect("0,0,20x1")
  crop = garden.crop(Name(plant.name))
  stay = Stay(crop, today(), none, today())
  if rotation.obstacles(garden, stay, bed).is_empty() { return }

  reason = why_not(garden, stay, bed, none)
  for wait in 1..=13 {
    later = Stay(crop, new_year(today().year + wait), none, today())
    left = rotation.obstacles(garden, later, bed)
    expect left.is_empty() or left.any(obstacle => reason.contains("{obstacle.record}"))
  }
}
