// Works out which wishes could all have different beds, given the list of beds that suit each.
import ./name { Name }

// Whether each wish that holds a bed has it to itself, and it's from the wish's list.
pub spec fn is_valid(lists: [List<Name>], held: [Name?]) -> Bool {
  held.size == lists.size and every i in 0..held.size {
    if held[i] is some(bed) {
      lists[i].has(bed) and every j in 0..held.size { j == i or held[j] != bed }
    }
  }
}

// Whether the wishes could all have different beds from their lists.
pub spec fn all_fit(lists: [List<Name>]) -> Bool {
  any held: List<Name?> {
    is_valid(lists, held) and every bed in held { bed is not none }
  }
}

// Goes through the wishes in order, and keeps each one if it and those already kept could all have
// different beds from their lists.
pub fn kept(lists: [List<Name>]) -> List<Bool> {
  claim result.size == lists.size
  claim (every is_kept in result { is_kept }) == all_fit(lists)

  var held: List<Name?> = List.filled(lists.size, none)
  for wish in 0..lists.size {
    // The wishes kept so far have different beds, and the rest haven't asked yet.
    invariant is_valid(lists, held) and every later in wish..lists.size { held[later] is none }
    invariant if all_fit(lists) {
      every done in 0..wish { held[done] is not none }
    }

    var tried = Set<Name>()
    _ = find_bed(lists, wish, edit held, edit tried)
    prove every other: List<Name?> {
      if is_valid(lists, other) and every bed in other { bed is not none } {
        held[wish] is not none
      }
    } by {
      if held[wish] is none { too_few_beds(held, other, wish, tried.keys()) }
    }
  }

  held.map(bed => bed is not none)
}

// Gives the wish a bed that hasn't been tried, moving that bed's holder to another if it has to.
// This is the usual search for an augmenting path. Nobody who holds a bed is left without one.
fn find_bed(lists: [List<Name>], wish: Int, edit held: List<Name?>, edit tried: Set<Name>) -> Bool {
  require 0 <= wish < lists.size
  proved require is_valid(lists, held)
  proved require if held[wish] is some(bed) { tried.has(bed) }
  claim is_valid(lists, held)
  claim every bed in old tried { tried.has(bed) }
  claim if result { moved(old held, held, wish, old tried) } else { held == old held }
  claim if not result {
    (every bed in lists[wish] { tried.has(bed) }) and is_dead_end(lists, held, old tried, tried)
  }

  for bed in lists[wish] {
    invariant held == old held and every done in old tried { tried.has(done) }
    invariant is_dead_end(lists, held, old tried, tried)

    if tried.has(bed) { continue }
    tried.add(bed)
    if held.find(bed) is some(holder) and not find_bed(lists, holder, edit held, edit tried) {
      continue
    }

    held[wish] = bed
    return true
  }

  false
}

// Whether the wish has a bed that hadn't been tried, and so has every other that was moved.
spec fn moved(was: [Name?], now: [Name?], wish: Int, tried: Set<Name>) -> Bool {
  now.size == was.size and every i in 0..was.size {
    (i != wish and now[i] == was[i])
      or (now[i] is some(bed)
        and not tried.has(bed)
        and (i == wish or (was[i] is some(left) and not tried.has(left))))
  }
}

// Whether each newly tried bed is held by a wish whose whole list has been tried.
spec fn is_dead_end(
  lists: [List<Name>],
  held: [Name?],
  before: Set<Name>,
  tried: Set<Name>,
) -> Bool {
  every bed in tried {
    before.has(bed) or any holder in 0..min(held.size, lists.size) {
      held[holder] == bed and every other in lists[holder] { tried.has(other) }
    }
  }
}

// If all these beds are held, they can't go round their holders and one more wish.
proof fn too_few_beds(held: [Name?], other: [Name?], wish: Int, beds: [Name]) {
  require held.size == other.size, 0 <= wish < held.size
  require every i in 0..other.size {
    every j in 0..other.size { i == j or other[i] != other[j] }
  }

  require every i in 0..held.size {
    every j in 0..held.size { i == j or held[i] is none or held[i] != held[j] }
  }

  require not (held[wish] is some(own) and beds.has(own))
  require every bed in beds {
    any holder in 0..held.size {
      held[holder] == bed and other[holder] is some(new) and beds.has(new)
    }
  }

  decreases beds.size
  claim not (other[wish] is some(new) and beds.has(new))

  if other[wish] is some(new) and beds.has(new) and held.find(new) is some(holder) {
    too_few_beds(held, other, holder, beds.filter(bed => bed != new))
  }
}
