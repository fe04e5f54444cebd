import ./matching_model { kept_by_trying }

// Each wish is a word, and each of its letters is a bed.
fn lists_of(wishes: Str) -> List<List<Name>> {
  wishes.split(' ').map(word => word.char_list().map(letter => Name("{letter}")))
}

test "a kept wish moves over for a later one, but never gives up its turn" {
  expect kept([]) == []
  expect kept(lists_of("ab bc cd a")) == [true, true, true, true]
  expect kept(lists_of("ab a b  bc")) == [true, true, false, false, true]
}

type Bed = a | b | c | d | e
type Beds = List<Bed> where it.size <= 4

test "the same wishes are kept as by trying every way" (wishes: List<Beds>) {
  lists = wishes.map(beds => beds.map(bed => Name(bed.name)))
  expect kept(lists) == kept_by_trying(lists)
}
