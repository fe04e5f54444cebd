// Shares out the beds among a season's wishes.
import ./garden { Garden }
import ./ground { Rect, Shape }
import ./matching
import ./name { Name }
import ./ranking { Spot }
import ./record { Record }
import ./refusal { Refusal }
import ./stay { Stay }

// A wish whose crop and days have been worked out. With no shape, it wants a whole bed.
pub data Request { stay: Stay, shape: Shape? }

pub type Outcome =
  | given(Spot)
  | crowded_out  // All its room is promised to the wishes above it.
  | nowhere      // It would have no room even without them.

pub data Answer { stay: Stay, outcome: Outcome }

// A bed that's on a request's list, and a place there that suits it.
data Opening { bed: Name, area: Rect }

fn openings(garden: Garden, request: Request) -> List<Opening> {
  garden.beds.keys().filter_map(bed => Opening {
    bed,
    area: try ranking.some_place(garden, request.stay, bed, request.shape),
  })
}

// The beds that are still on the request's list, now that the area has been planted. A bed only has
// to be searched again if that's where its opening was.
fn beds_left(garden: Garden, planted: Rect, request: Request, before: [Opening]) -> List<Name> {
  before
    .filter(
      opening => not opening.area.overlaps(planted)
        or ranking.some_place(garden, request.stay, opening.bed, request.shape) is not none
    )
    .map(opening => opening.bed)
}

// The place on the request's list that best spares the later ones.
fn choose(garden: Garden, request: Request, later: [Request]) -> Spot? {
  before = later.map(other => openings(garden, other))

  // Lists of Bools are ordered by their first difference, and the first of equals wins.
  ranking.rank(garden, request.stay, request.shape).max_by(spot => {
    var supposed = copy garden, lists = List<List<Name>>()
    _ = supposed.plant(request.stay, spot.area)
    for at, other in later {
      lists.push(beds_left(supposed, spot.area, other, before[at]))
    }

    matching.kept(lists)
  })
}

// An answer for each request. They choose in order.
pub fn plan(garden: Garden, requests: [Request]) -> List<Answer> {
  // Each place is planted in a copy of the garden, which the later requests then choose from.
  var planned = copy garden, answers = List<Answer>()
  for at, request in requests {
    stay = request.stay
    if choose(planned, request, requests[at + 1..]) is some(spot) {
      _ = planned.plant(stay, spot.area)
      answers.push(Answer { stay, outcome: :given(spot) })
    } else if ranking.rank(garden, stay, request.shape).is_empty() {
      answers.push(Answer { stay, outcome: :nowhere })
    } else {
      answers.push(Answer { stay, outcome: :crowded_out })
    }
  }

  answers
}

// The garden as it would be if the given places were recorded.
pub fn as_planned(garden: Garden, answers: [Answer]) -> Garden {
  var planned = copy garden
  for answer in answers {
    if answer.outcome is :given(spot) { _ = planned.plant(answer.stay, spot.area) }
  }

  planned
}

// Records a planting for every answer, and returns them. If any is refused, none is recorded.
pub fn carry_out(edit garden: Garden, answers: [Answer]) -> List<Record> {
  if answers.first_where(answer => answer.outcome is not :given(_)) is some(unplaced) {
    fail Refusal.no_place(unplaced.stay.crop.name)
  }

  garden = as_planned(garden, answers)
  copy garden.records.last_items(answers.size)
}
