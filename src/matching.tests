// Each wish is a word, and each of its letters is a bed.
fn lists_of(wishes: Str) -> List<List<Name>> {
  wishes.split(' ').map(word => word.char_list().map(letter => Name("{letter}")))
}

test "a kept wish moves over for a later one, but never gives up its turn" {
  expect kept([]) == []
  expect kept(lists_of("ab bc cd a")) == [true, true, true, true]
  expect kept(lists_of("ab a b  bc")) == [true, true, false, false, true]
}

fn can_all_have_beds(lists: [List<Name>], taken: List<Name>) -> Bool {
  first = lists.first() else return true
  first.any(bed => not taken.has(bed) and can_all_have_beds(lists[1..], taken + [bed]))
}

// The slow way, which tries every way to hand out the beds.
pub fn kept_by_trying(lists: [List<Name>]) -> List<Bool> {
  var kept_lists = List<List<Name>>(), verdicts = List<Bool>()
  for list in lists {
    is_kept = can_all_have_beds(kept_lists + [list], [])
    if is_kept { kept_lists.push(list) }
    verdicts.push(is_kept)
  }

  verdicts
}

type Bed = a | b | c | d | e
type Beds = List<Bed> where it.size <= 4

test "the same wishes are kept as by trying every way" (wishes: List<Beds>) {
  lists = wishes.map(beds => beds.map(bed => Name(bed.name)))
  expect kept(lists) == kept_by_trying(lists)
}
