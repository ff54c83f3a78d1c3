import ./fixtures { at }

test "rest holds the guest but frees the room" {
  mud = at(9_00, :mud, :heviz)
  expect house_objection(at(10_15, :weight, :moll), [mud]) == :guest_held(mud)
  expect house_objection(at(10_30, :weight, :moll), [mud]) is none
  expect house_objection(at(10_00, :mud, :heviz, guest: 2), [mud]) is none
}

test "cleaning holds the room but frees the guest" {
  bath = at(9_00, :herbal, :sisi)
  expect house_objection(at(9_45, :thermal, :sisi, guest: 2), [bath]) == :place_held(bath)
  expect house_objection(at(10_00, :thermal, :sisi, guest: 2), [bath]) is none
  expect house_objection(at(9_45, :massage, :ilona), [bath]) is none
}

test "a new booking's own rest and cleaning can't run into a later one" {
  (bath, mud) = (at(10_00, :weight, :moll), at(10_00, :mud, :heviz, guest: 2))
  expect house_objection(at(8_45, :mud, :heviz), [bath]) == :guest_held(bath)
  expect house_objection(at(8_30, :mud, :heviz), [bath]) is none
  expect house_objection(at(9_15, :mud, :heviz), [mud]) == :place_held(mud)
  expect house_objection(at(9_00, :mud, :heviz), [mud]) is none
}

test "a massage needs the same guest's soak, earlier on the same day" {
  massage = at(11_00, :massage, :bence, day: 1)
  expect house_objection(massage, [at(9_00, :carbonic, :gellert, day: 1)]) is none
  no_help = each(
    at(12_00, :thermal, :sisi, day: 1),
    at(9_00, :thermal, :sisi),
    at(9_00, :thermal, :sisi, day: 1, guest: 2),
    at(9_00, :weight, :moll, day: 1),
    at(9_00, :mud, :heviz, day: 1),
  )
  expect house_objection(massage, [no_help]) == :needs_soak
}

test "hot treatments are two hours apart" {
  bath = at(11_00, :thermal, :sisi)
  expect house_objection(at(each(8_45, 13_15), :mud, :heviz), [bath]) == :not_cooled(bath)
  expect house_objection(at(each(8_30, 13_30), :mud, :heviz), [bath]) is none
}

test "a day has at most three treatments, of which two are hot" {
  var day: List<Booking> = [at(8_00, :thermal, :sisi), at(11_00, :mud, :heviz)]
  expect house_objection(at(15_00, :herbal, :sisi), day) == :too_many_hot
  expect house_objection(at(15_00, :weight, :moll), day) is none
  day.push(at(9_00, :massage, :ilona))
  expect house_objection(at(15_00, :weight, :moll), day) == :day_full
}

test "mud needs a day off on either side, and a bath may be had daily" {
  (mud, bath) = (at(9_00, :mud, :heviz, day: 2), at(9_00, :thermal, :sisi))
  expect house_objection(at(15_00, :mud, :heviz, day: each(1..=3)), [mud]) == :too_soon_again(mud)
  expect house_objection(at(9_00, :mud, :heviz, day: each(0, 4)), [mud]) is none
  expect house_objection(at(15_00, :thermal, :sisi), [bath]) == :too_soon_again(bath)
  expect house_objection(at(9_00, :thermal, :sisi, day: 1), [bath]) is none
}

test "a treatment has its own places, and its rest and cleaning end by closing time" {
  expect house_objection(at(9_00, :mud, :sisi), []) == :wrong_place
  expect house_objection(each(at(15_30, :mud, :heviz), at(16_00, :herbal, :sisi)), []) is none
  expect house_objection(each(at(15_45, :mud, :heviz), at(16_15, :herbal, :sisi)), [])
    == :after_closing
}
