import ./booking { Now }
import ./fixtures { at, guest_with, monday, outing, three_guests }
import ./guest { Guest }
import ./rebooking { rebook }

test "a card has changed if any line of it has, unless its day is over" {
  anna = Guest { ..guest_with(:classic, 5), outings: [outing(8_00, 9_00, day: 2)] }
  var before = three_guests([at(10_00, :mud, :heviz, day: 4), at(9_00, :thermal, :sisi, day: 3)])
  before.change_guest(1, guest_with(:classic, 5), anna)
  early = Guest { ..anna, leaves: 11 * 60 }
  cases: List<(Guest, List<Int>)> = [
    (early, [4]),
    (Guest { ..early, outings: [] }, [2, 4]),
    (Guest { ..early, arrives: 14 * 60 }, [4]),
    (Guest { ..early, room: "99" }, [1, 2, 3, 4]),
  ]
  for (guest, days) in cases {
    found = rebook(before, :change_guest(1, anna, guest), Now { day: monday + 1, minute: 0 })
    expect changed_cards(before, found.spa, found.moves, monday + 1)
      == days.map(it => CardId { guest: 1, day: monday + it })
  }
}
