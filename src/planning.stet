// Shares out the beds among a season's wishes.
import ./garden { Garden }
import ./ground { Rect, Shape }
import ./matching
import ./name { Name }
import ./ranking { is_offered }
import ./record { Record }
import ./refusal { Refusal }
import ./rotation { suits }
import ./spot { Spot }
import ./stay { Stay }

// A wish whose crop and days have been worked out. With no shape, it wants a whole bed.
pub data Request { stay: Stay, shape: Shape? }

pub type Outcome =
  | given(Spot)
  | crowded_out  // All its room is promised to the wishes above it.
  | nowhere      // It would have no room even without them.

pub data Answer { stay: Stay, outcome: Outcome }

spec fn Request.can_go(self, garden: Garden, bed: Name, place: Rect) -> Bool {
  is_offered(garden, @stay, @shape, bed, place)
}

spec fn Request.has_room(self, garden: Garden) -> Bool {
  any bed: Name, place: Rect { @can_go(garden, bed, place) }
}

// Whether the other answer's place, if it has one, leaves the area free and rested for the stay.
spec fn Answer.allows(self, garden: Garden, stay: Stay, area: Rect) -> Bool {
  if @outcome is :given(spot) and spot.area.overlaps(area) {
    garden.rests.get(stay.crop.family) is some(rest)
      and not rotation.is_too_close(@stay.crop, @stay.span, stay, rest)
  } else {
    true
  }
}

spec fn are_apart(beds: Map<Name, Rect>) -> Bool {
  every name, area in beds {
    every other_name, other in beds { name == other_name or not area.overlaps(other) }
  }
}

// Whether the request has a place in the bed that's allowed by the answers above it.
spec fn Request.fits_in(self, garden: Garden, above: [Answer], bed: Name) -> Bool {
  any place: Rect {
    @can_go(garden, bed, place) and every answer in above { answer.allows(garden, @stay, place) }
  }
}

spec fn is_bed_each(garden: Garden, above: [Answer], requests: [Request], beds: [Name?]) -> Bool {
  beds.size == requests.size and every i in 0..beds.size {
    beds[i] is some(bed)
      and requests[i].fits_in(garden, above, bed)
      and every j in 0..beds.size { j == i or beds[j] != bed }
  }
}

// Whether the requests could have a different bed each.
spec fn have_a_bed_each(garden: Garden, above: [Answer], requests: [Request]) -> Bool {
  any beds: List<Name?> { is_bed_each(garden, above, requests, beds) }
}

// Whether they still could, if the spot were given to the stay.
spec fn spares_all(garden: Garden, stay: Stay, spot: Spot, later: [Request]) -> Bool {
  have_a_bed_each(garden, [Answer { stay, outcome: :given(spot) }], later)
}

// Only a file that was edited by hand should break this.
spec fn can_be_planned(garden: Garden, requests: [Request]) -> Bool {
  (every _, bed in garden.beds { garden.plot.has_room_for(bed) })
    and every request in requests { garden.rests.has(request.stay.crop.family) }
}

// A bed that's on a request's list, and a place there that suits it.
data Opening { bed: Name, area: Rect }

spec fn are_openings(garden: Garden, request: Request, found: [Opening]) -> Bool {
  (every opening in found { request.can_go(garden, opening.bed, opening.area) })
    and every bed: Name, place: Rect {
      if request.can_go(garden, bed, place) {
        any opening in found { opening.bed == bed }
      }
    }
}

fn openings(garden: Garden, request: Request) -> List<Opening> {
  claim if garden.rests.has(request.stay.crop.family) { succeeds }
  claim if succeeds { are_openings(garden, request, result) }

  garden.beds.keys().filter_map(bed => Opening {
    bed,
    area: try ranking.some_place(garden, request.stay, bed, request.shape),
  })
}

// The beds that are still on the request's list, now that the area has been planted. A bed only has
// to be searched again if that's where its opening was.
fn beds_left(garden: Garden, planted: Rect, request: Request, before: [Opening]) -> List<Name> {
  claim if garden.rests.has(request.stay.crop.family)
      and every opening in before { garden.beds.has(opening.bed) } {
    succeeds
  }

  claim if succeeds {
    every bed: Name {
      result.has(bed) == any opening in before {
        opening.bed == bed
          and (not opening.area.overlaps(planted)
            or any place: Rect { request.can_go(garden, bed, place) })
      }
    }
  }

  var beds = List<Name>()
  for opening in before {
    if not opening.area.overlaps(planted)
        or ranking.some_place(garden, request.stay, opening.bed, request.shape) is not none {
      beds.push(opening.bed)
    }
  }

  beds
}

// Which of the later requests would be kept, if the spot were given to the stay.
fn weigh(
  garden: Garden,
  stay: Stay,
  spot: Spot,
  later: [Request],
  before: [List<Opening>],
) -> List<Bool> {
  proved require before.size == later.size
    and every i, request in later { are_openings(garden, request, before[i]) }
  claim if can_be_planned(garden, later)
      and garden.plot.has_room_for(spot.area)
      and suits(garden, stay, spot.area) {
    succeeds
  }

  claim if succeeds { result.size == later.size }
  claim if succeeds {
    (every is_kept in result { is_kept }) == spares_all(garden, stay, spot, later)
  }

  spec given = Answer { stay, outcome: :given(spot) }
  var supposed = copy garden, lists = List<List<Name>>()
  _ = supposed.plant(stay, spot.area)
  prove every other: Stay, area: Rect {
    suits(supposed, other, area)
      == (suits(garden, other, area) and given.allows(garden, other, area))
  }

  for at, request in later {
    invariant lists.size == at and every i in 0..at {
      every bed: Name { lists[i].has(bed) == later[i].fits_in(garden, [given], bed) }
    }

    left = beds_left(supposed, spot.area, request, before[at])
    prove every bed: Name {
      if left.has(bed) { request.fits_in(garden, [given], bed) }
    }

    prove every bed: Name {
      if request.fits_in(garden, [given], bed) { left.has(bed) }
    }

    lists.push(left)
  }

  prove every beds: List<Name?> {
    is_bed_each(garden, [given], later, beds)
      == (matching.is_valid(lists, beds) and every bed in beds { bed is not none })
  }

  matching.kept(lists)
}

// The place on the request's list that best spares the later ones.
fn choose(garden: Garden, request: Request, later: [Request]) -> Spot? {
  claim if can_be_planned(garden, later) and garden.rests.has(request.stay.crop.family) { succeeds }
  claim if succeeds and result is some(spot) { request.can_go(garden, spot.bed, spot.area) }
  claim if succeeds and result is none { not request.has_room(garden) }

  // If they could all have a bed each, it takes a place that leaves the later ones a bed each.
  claim if succeeds and are_apart(garden.beds) and have_a_bed_each(garden, [], [request] + later) {
    result is some(spot) and spares_all(garden, request.stay, spot, later)
  }

  before = later.map(other => openings(garden, other))
  spots = ranking.rank(garden, request.stay, request.shape)
  prove every beds: List<Name?> {
    if are_apart(garden.beds) and is_bed_each(garden, [], [request] + later, beds) {
      any spot in spots { spares_all(garden, request.stay, spot, later) }
    }
  } by {
    prove every spot in spots {
      if spot.bed == beds[0] {
        is_bed_each(
          garden,
          [Answer { stay: request.stay, outcome: :given(spot) }],
          later,
          beds[1..],
        )
      }
    } by {
      own_bed_spares_others(garden, request, spot, later, beds)
    }
  }

  var best: Spot? = none, best_kept = List<Bool>()
  for at, spot in spots {
    invariant if best is some(leader) {
      spots.has(leader)
        and best_kept.size == later.size
        and (every is_kept in best_kept { is_kept })
          == spares_all(garden, request.stay, leader, later)
    } else {
      at == 0
    }

    invariant every done in spots[..at] {
      if spares_all(garden, request.stay, done, later) {
        every is_kept in best_kept { is_kept }
      }
    }

    kept = weigh(garden, request.stay, spot, later, before)

    // Lists are ordered by their first difference, and true is above false.
    if best is none or kept > best_kept {
      best = spot
      best_kept = kept
    }
  }

  best
}

// Where no beds overlap, a place in one bed takes nothing from the others.
proof fn own_bed_spares_others(
  garden: Garden,
  request: Request,
  spot: Spot,
  later: [Request],
  beds: [Name?],
) {
  require are_apart(garden.beds), is_bed_each(garden, [], [request] + later, beds)
  require beds[0] == spot.bed, request.can_go(garden, spot.bed, spot.area)
  claim is_bed_each(
    garden,
    [Answer { stay: request.stay, outcome: :given(spot) }],
    later,
    beds[1..],
  )

  prove every other: Request, bed: Name, place: Rect {
    if bed != spot.bed and other.can_go(garden, bed, place) { not spot.area.overlaps(place) }
  }
}

// An answer for each request. They choose in order.
pub fn plan(garden: Garden, requests: [Request]) -> List<Answer> {
  claim if can_be_planned(garden, requests) { succeeds }
  claim if succeeds {
    result.size == requests.size and every i, answer in result { answer.stay == requests[i].stay }
  }

  // A place is what was wished for, and suits its crop, counting all the plan's other places.
  claim if succeeds {
    every i, answer in result {
      if answer.outcome is :given(spot) {
        requests[i].can_go(garden, spot.bed, spot.area)
          and every j, other in result { j == i or other.allows(garden, answer.stay, spot.area) }
      }
    }
  }

  // A wish only goes without if the records and the wishes above leave it no room.
  claim if succeeds {
    every i, answer in result {
      answer.outcome is :given(_) or every bed: Name, place: Rect {
        if requests[i].can_go(garden, bed, place) {
          any j in 0..i { not result[j].allows(garden, answer.stay, place) }
        }
      }
    }
  }

  claim if succeeds {
    every i, answer in result {
      (answer.outcome is :nowhere) == not requests[i].has_room(garden)
    }
  }

  // Where no beds overlap, no wish is left out if they could have a different bed each.
  claim if succeeds and are_apart(garden.beds) and have_a_bed_each(garden, [], requests) {
    every answer in result { answer.outcome is :given(_) }
  }

  // Each place is planted in a copy of the garden, which the later requests then choose from.
  var planned = copy garden, answers = List<Answer>()
  for at, request in requests {
    invariant answers.size == at and every i in 0..at { answers[i].stay == requests[i].stay }
    invariant every stay: Stay, area: Rect {
      suits(planned, stay, area)
        == (suits(garden, stay, area)
          and every answer in answers { answer.allows(garden, stay, area) })
    }

    invariant if are_apart(garden.beds) and have_a_bed_each(garden, [], requests) {
      have_a_bed_each(planned, [], requests[at..])
        and every answer in answers { answer.outcome is :given(_) }
    }

    stay = request.stay
    if choose(planned, request, requests[at + 1..]) is some(spot) {
      spec was = planned
      _ = planned.plant(stay, spot.area)
      prove every other: Request, bed: Name {
        if other.fits_in(was, [Answer { stay, outcome: :given(spot) }], bed) {
          other.fits_in(planned, [], bed)
        }
      }

      answers.push(Answer { stay, outcome: :given(spot) })
    } else if ranking.rank(garden, stay, request.shape).is_empty() {
      answers.push(Answer { stay, outcome: :nowhere })
    } else {
      answers.push(Answer { stay, outcome: :crowded_out })
    }
  }

  answers
}

// Whether the record is an ordinary planting of the answer's crop, on its ground and for its days.
spec fn Answer.is_recorded_as(self, record: Record) -> Bool {
  @outcome is :given(spot)
    and record == Record {
      number: record.number,
      event: :planting(@stay.crop),
      area: spot.area,
      span: @stay.span,
    }
}

// Whether the records are the earlier ones, followed by one for each answer.
spec fn adds_all(was: [Record], now: [Record], answers: [Answer]) -> Bool {
  now.size == was.size + answers.size
    and now[..was.size] == was
    and every i, answer in answers { answer.is_recorded_as(now[was.size + i]) }
}

// The garden as it would be if the given places were recorded.
pub fn as_planned(garden: Garden, answers: [Answer]) -> Garden {
  claim if succeeds and every answer in answers { answer.outcome is :given(_) } {
    adds_all(garden.records, result.records, answers)
  }

  var planned = copy garden
  for at, answer in answers {
    invariant if every done in answers[..at] { done.outcome is :given(_) } {
      adds_all(garden.records, planned.records, answers[..at])
    }

    if answer.outcome is :given(spot) { _ = planned.plant(answer.stay, spot.area) }
  }

  planned
}

// Records a planting for every answer, and returns them. If any is refused, none is recorded.
pub fn carry_out(edit garden: Garden, answers: [Answer]) -> List<Record> {
  claim if fails { garden.records == old garden.records }
  claim if succeeds {
    adds_all(old garden.records, garden.records, answers)
      and garden.records == old garden.records + result
  }

  claim identical(garden.crops, old garden.crops)

  if answers.first_where(answer => answer.outcome is not :given(_)) is some(unplaced) {
    fail Refusal.no_place(unplaced.stay.crop.name)
  }

  garden = as_planned(garden, answers)
  copy garden.records.last_items(answers.size)
}
