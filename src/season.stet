// Shares out the beds among a season's wishes.
import ./garden { Garden }
import ./ground { Shape }
import ./ranking { Spot }
import ./stay { Stay }

// A wish whose crop and days have been worked out. With no shape, it wants a whole bed.
pub data Request { stay: Stay, shape: Shape? }

pub type Outcome =
  | given(Spot)
  | crowded_out  // All its room is promised to the wishes above it.
  | nowhere      // It would have no room even without them.

pub data Answer { stay: Stay, outcome: Outcome }

// An answer for each request. They choose in order.
pub fn plan(garden: Garden, requests: [Request]) -> List<Answer> {
  // Each place is planted in a copy of the garden, which the later requests then choose from.
  var planned = copy garden, answers = List<Answer>()
  for request in requests {
    stay = request.stay
    if ranking.rank(planned, stay, request.shape).first() is some(spot) {
      _ = planned.plant(stay, spot.area)
      answers.push(Answer { stay, outcome: :given(spot) })
    } else if ranking.rank(garden, stay, request.shape).is_empty() {
      answers.push(Answer { stay, outcome: :nowhere })
    } else {
      answers.push(Answer { stay, outcome: :crowded_out })
    }
  }

  answers
}
