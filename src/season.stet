// Shares out the beds among a season's wishes.
import ./garden { Garden }
import ./ground { Rect, Shape }
import ./matching
import ./name { Name }
import ./ranking { Spot, is_offered }
import ./record { Record }
import ./refusal { Refusal }
import ./rotation { suits }
import ./stay { Stay }

// A wish whose crop and days have been worked out. With no shape, it wants a whole bed.
pub data Request { stay: Stay, shape: Shape? }

pub type Outcome =
  | given(Spot)
  | crowded_out  // All its room is promised to the wishes above it.
  | nowhere      // It would have no room even without them.

pub data Answer { stay: Stay, outcome: Outcome }

spec fn Request.can_go(self, garden: Garden, bed: Name, place: Rect) -> Bool {
  is_offered(garden, @stay, @shape, bed, place)
}

spec fn Request.has_room(self, garden: Garden) -> Bool {
  any bed: Name, place: Rect { @can_go(garden, bed, place) }
}

// Whether the other answer's place, if it has one, leaves the area free and rested for the stay.
spec fn Answer.allows(self, garden: Garden, stay: Stay, area: Rect) -> Bool {
  if @outcome is :given(spot) and spot.area.overlaps(area) {
    garden.rests.get(stay.crop.family) is some(rest)
      and not rotation.is_too_close(@stay.crop, @stay.span, stay, rest)
  } else {
    true
  }
}

// A bed that's on a request's list, and a place there that suits it.
data Opening { bed: Name, area: Rect }

fn openings(garden: Garden, request: Request) -> List<Opening> {
  garden.beds.keys().filter_map(bed => Opening {
    bed,
    area: try ranking.some_place(garden, request.stay, bed, request.shape),
  })
}

// The beds that are still on the request's list, now that the area has been planted. A bed only has
// to be searched again if that's where its opening was.
fn beds_left(garden: Garden, planted: Rect, request: Request, before: [Opening]) -> List<Name> {
  before
    .filter(
      opening => not opening.area.overlaps(planted)
        or ranking.some_place(garden, request.stay, opening.bed, request.shape) is not none
    )
    .map(opening => opening.bed)
}

// The place on the request's list that best spares the later ones.
fn choose(garden: Garden, request: Request, later: [Request]) -> Spot? {
  claim if succeeds and result is some(spot) { request.can_go(garden, spot.bed, spot.area) }
  claim if succeeds and result is none { not request.has_room(garden) }

  before = later.map(other => openings(garden, other))

  // Lists of Bools are ordered by their first difference, and the first of equals wins.
  ranking.rank(garden, request.stay, request.shape).max_by(spot => {
    var supposed = copy garden, lists = List<List<Name>>()
    _ = supposed.plant(request.stay, spot.area)
    for at, other in later {
      lists.push(beds_left(supposed, spot.area, other, before[at]))
    }

    matching.kept(lists)
  })
}

// An answer for each request. They choose in order.
pub fn plan(garden: Garden, requests: [Request]) -> List<Answer> {
  claim if succeeds {
    result.size == requests.size and every i, answer in result { answer.stay == requests[i].stay }
  }

  // A place is what was wished for, and suits its crop, counting all the plan's other places.
  claim if succeeds {
    every i, answer in result {
      if answer.outcome is :given(spot) {
        requests[i].can_go(garden, spot.bed, spot.area)
          and every j, other in result { j == i or other.allows(garden, answer.stay, spot.area) }
      }
    }
  }

  // A wish only goes without if the records and the wishes above leave it no room.
  claim if succeeds {
    every i, answer in result {
      answer.outcome is :given(_) or every bed: Name, place: Rect {
        if requests[i].can_go(garden, bed, place) {
          any j in 0..i { not result[j].allows(garden, answer.stay, place) }
        }
      }
    }
  }

  claim if succeeds {
    every i, answer in result {
      (answer.outcome is :nowhere) == not requests[i].has_room(garden)
    }
  }

  // Each place is planted in a copy of the garden, which the later requests then choose from.
  var planned = copy garden, answers = List<Answer>()
  for at, request in requests {
    invariant answers.size == at and every i in 0..at { answers[i].stay == requests[i].stay }
    invariant planned.rests == garden.rests
      and planned.beds == garden.beds
      and planned.plot == garden.plot
    invariant every stay: Stay, area: Rect {
      suits(planned, stay, area)
        == (suits(garden, stay, area)
          and every answer in answers { answer.allows(garden, stay, area) })
    }

    stay = request.stay
    if choose(planned, request, requests[at + 1..]) is some(spot) {
      _ = planned.plant(stay, spot.area)
      answers.push(Answer { stay, outcome: :given(spot) })
    } else if ranking.rank(garden, stay, request.shape).is_empty() {
      answers.push(Answer { stay, outcome: :nowhere })
    } else {
      answers.push(Answer { stay, outcome: :crowded_out })
    }
  }

  answers
}

// The garden as it would be if the given places were recorded.
pub fn as_planned(garden: Garden, answers: [Answer]) -> Garden {
  var planned = copy garden
  for answer in answers {
    if answer.outcome is :given(spot) { _ = planned.plant(answer.stay, spot.area) }
  }

  planned
}

// Records a planting for every answer, and returns them. If any is refused, none is recorded.
pub fn carry_out(edit garden: Garden, answers: [Answer]) -> List<Record> {
  if answers.first_where(answer => answer.outcome is not :given(_)) is some(unplaced) {
    fail Refusal.no_place(unplaced.stay.crop.name)
  }

  garden = as_planned(garden, answers)
  copy garden.records.last_items(answers.size)
}
