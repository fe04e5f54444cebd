// Says which wishes are kept the slow way, by trying every way to hand out the beds.
import ./name { Name }

fn can_all_have_beds(lists: [List<Name>], taken: List<Name>) -> Bool {
  first = lists.first() else return true
  first.any(bed => not taken.has(bed) and can_all_have_beds(lists[1..], taken + [bed]))
}

pub fn kept_by_trying(lists: [List<Name>]) -> List<Bool> {
  var kept_lists = List<List<Name>>(), verdicts = List<Bool>()
  for list in lists {
    is_kept = can_all_have_beds(kept_lists + [list], [])
    if is_kept { kept_lists.push(list) }
    verdicts.push(is_kept)
  }

  verdicts
}
