// Compares a plan with one that follows the rules to the letter. That takes every list afresh from
// the ranking, which has its own model, and tries every way to hand out the beds.
import time { Date }
import ./matching_model { kept_by_trying }
import ./samples { date, empty_garden, today }

type Offset = Int where 0 <= it <= 3
type Side = Int where 1 <= it <= 3
type Slot = Int where 0 <= it <= 4
type Plant = potato | tomato | cabbage | pea | currant
type Term = whole_season | spring | summer | next_year | in_four_years

data Patch { x: Offset, y: Offset, wide: Side, long: Side }
data Wanted { plant: Plant, term: Term, size: (Side, Side)? }

// What happened last year. A bed's slot keeps it clear of those in other slots.
type Past = grew(Plant, Slot, Patch) | manured(Slot, Patch)
type Beds = List<(Slot, Patch)> where it.size <= 6
type Wishes = List<Wanted> where it.size <= 6

fn Patch.rect(self, slot: Slot) -> Rect {
  west = 6 * slot + @x
  Rect { west, south: @y, east: west + @wide, north: @y + @long }
}

fn garden_of(beds: Beds, past: [Past]) -> Garden {
  var garden = empty_garden()
  for at, (slot, patch) in beds { garden.draw_bed(Name("bed {at}"), patch.rect(slot)) }
  for event in past {
    match event {
      :grew(plant, slot, patch) => {
        stay = Stay(garden.crop(Name(plant.name)), date("2026-05-10"), none, today())
        area = patch.rect(slot)
        if not garden.history(area).any(record => record.is_planting()) {
          _ = garden.plant(stay, area)
        }
      }
      :manured(slot, patch) => _ = garden.spread_manure(patch.rect(slot), date("2026-10-10"))
    }
  }

  garden
}

fn Wanted.request(self, garden: Garden) -> Request {
  crop = garden.crop(Name(@plant.name))
  from = date(match @term {
    :whole_season | :spring => "2027-04-20"
    :summer => "2027-06-01"
    :next_year => "2028-04-20"
    :in_four_years => "2031-04-20"
  })

  until: Date? = if @term is :spring and @plant is not :currant { date("2027-06-01") } else { none }
  Request {
    stay: Stay(crop, from, until, today()),
    shape: @size.map(((width, length)) => Shape { width, length }),
  }
}

fn list_of(garden: Garden, request: Request) -> List<Spot> {
  ranking.rank(garden, request.stay, request.shape)
}

fn bed_lists(garden: Garden, requests: [Request]) -> List<List<Name>> {
  requests.map(request => list_of(garden, request).map(spot => spot.bed))
}

fn keeps_earlier(one: [Bool], other: [Bool]) -> Bool {
  for at, is_kept in one {
    if is_kept != other[at] { return is_kept }
  }

  false
}

fn slow_plan(recorded: Garden, requests: [Request]) -> List<Outcome> {
  var garden = copy recorded, outcomes = List<Outcome>()
  for at, request in requests {
    var best: (Spot, List<Bool>)? = none
    for spot in list_of(garden, request) {
      var supposed = copy garden
      _ = supposed.plant(request.stay, spot.area)
      kept = kept_by_trying(bed_lists(supposed, requests[at + 1..]))
      if not (best is some((_, leader)) and not keeps_earlier(kept, leader)) { best = (spot, kept) }
    }

    if best is some((spot, _)) {
      _ = garden.plant(request.stay, spot.area)
      outcomes.push(:given(spot))
    } else {
      outcomes.push(if list_of(recorded, request).is_empty() { :nowhere } else { :crowded_out })
    }
  }

  outcomes
}

test "a plan agrees with weighing every place the slow way" (
  beds: Beds,
  past: List<Past>,
  wishes: Wishes,
) {
  garden = garden_of(beds, past)
  requests = wishes.map(wish => wish.request(garden))
  answers = plan(garden, requests)
  expect answers.map(answer => answer.stay) == requests.map(request => request.stay)
  expect answers.map(answer => answer.outcome) == slow_plan(garden, requests)
}
