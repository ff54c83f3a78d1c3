// What the house offers, where and when. Times are in minutes, counted from midnight.
import json { Json }

pub const opening_time = 8 * 60
pub const closing_time = 17 * 60
pub const slot_minutes = 15
pub const slots_per_day = (closing_time - opening_time) / slot_minutes

pub const max_per_day = 3
pub const max_hot_per_day = 2

// The least time from the end of one hot treatment to the start of the next.
pub const cooling_minutes = 120

// A guest rests after a treatment while its place is cleaned. `days_apart` is 1 for a treatment
// that may be had daily, and 2 for one that needs a day off before the next.
pub table Treatment | label: Str      | minutes: Int | rest: Int | cleaning: Int | days_apart: Int {
  thermal           | "Thermal bath"  | 30           | 15        | 15            | 1
  herbal            | "Herbal bath"   | 30           | 15        | 30            | 1
  carbonic          | "Carbonic bath" | 30           | 30        | 15            | 1
  weight            | "Weight bath"   | 30           | 45        | 15            | 2
  mud               | "Mud pack"      | 30           | 60        | 30            | 2
  massage           | "Massage"       | 45           | 0         | 15            | 1
}

pub Treatment is Json

pub fn Treatment.is_hot(self) -> Bool { self is :thermal | :herbal | :mud }

// A soak is a bath in a tub, which readies the muscles for a massage.
pub fn Treatment.is_soak(self) -> Bool { self is :thermal | :herbal | :carbonic }

// A place takes one guest at a time. A therapist and their room count as one place.
pub table Place | label: Str | kind: Str {
  sisi          | "Sisi"     | "Tub"
  margit        | "Margit"   | "Tub"
  gellert       | "Gellért"  | "Tub"
  moll          | "Moll"     | "Pool"
  heviz         | "Hévíz"    | "Mud room"
  ilona         | "Ilona"    | "Therapist"
  bence         | "Bence"    | "Therapist"
}

pub Place is Json

pub table is_given_at(treatment: Treatment, place: Place) -> Bool {
  :thermal  | :sisi or :margit or :gellert => true
  :herbal   | :sisi or :margit             => true
  :carbonic | :gellert                     => true
  :weight   | :moll                        => true
  :mud      | :heviz                       => true
  :massage  | :ilona or :bence             => true
  _         | _                            => false
}

pub fn Treatment.places(self) -> List<Place> {
  claim every place: Place { result.has(place) == is_given_at(self, place) }

  Place.all.filter(place => is_given_at(self, place))
}

// Nothing is sold that has nowhere to be given.
claim every treatment: Treatment {
  any place: Place { is_given_at(treatment, place) }
}
