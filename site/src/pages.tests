// What the page tests share. Their clock starts at 09:00 on Monday, March 1, 2027.
import json
import test_tabs { BrowserTab, css, open_blank_tab }
import ./rules/booking { Booking }
import ./rules/fixtures { two_guests }
import ./rules/house { Treatment }
import ./rules/spa { Spa }

pub fn saved_text(tab: BrowserTab) -> Text { tab.stored(:unsent, "spa") else "" }

// The page takes this for another tab's save. One that's frozen doesn't hear of it.
pub fn save_text(tab: BrowserTab, text: Str, is_heard: Bool = true) {
  tab.store(:unsent, "spa", text, is_heard: is_heard)
}

// Opens the page on text that's in `:local`, where earlier versions saved.
pub fn open_earlier_board(text: Str, is_full: Bool = false) -> BrowserTab {
  tab = open_blank_tab()
  tab.store(:local, "spa", text)
  tab.set_storage_full(is_full)
  tab.visit("/")
  tab
}

// A test can't reach `:unsent` before the page is open, so the page moves the board there.
pub fn open_spa(spa: Spa) -> BrowserTab { open_earlier_board(json.encode(spa)) }

// Anna and Béla, with these bookings.
pub fn open_with(bookings: [Booking]) -> BrowserTab { open_spa(two_guests(bookings)) }

// The lines of a lane that an element is drawn between. 08:00 is line 1, and an hour is four more.
pub fn rows(tab: BrowserTab, selector: Str) -> Text {
  style = tab.attribute(css(selector), "style") else ""
  style.replace("grid-row:", "").replace(";", "").trim()
}

// The chosen guest's treatments: used, booked, unplaced and bought.
pub fn sum(tab: BrowserTab) -> Text { tab.texts(css(".sum b")).join(" ") }

pub fn choose_guest(tab: BrowserTab, name: Str) { tab.click(css(".guest strong", text: name)) }

pub fn pick(tab: BrowserTab, treatment: Treatment) {
  tab.click(css(".ticket[data-treatment={treatment.name}]"))
}

// Presses the stamp on Anna's card, which takes it off if it's there.
pub fn stamp(tab: BrowserTab, treatment: Str) { tab.click("Stamp Anna Tóth's {treatment} as used") }

pub fn messages(tab: BrowserTab) -> List<Text> {
  tab.texts(css(".toast")).map(it => it.replace(" ×", ""))
}

// What the package panel says about the rest of the package.
pub fn outlook(tab: BrowserTab) -> Text { tab.texts(css(".outlook")).join("") }

pub fn hint(tab: BrowserTab) -> Text { tab.texts(css(".hand-bar p")).join("") }

// The chosen guest's treatments on the day that's shown, such as "Mud pack 10:00".
pub fn guest_day(tab: BrowserTab) -> List<Text> {
  names = tab.texts(css(".guest-lane .chosen strong"))
  times = tab.texts(css(".guest-lane .chosen span"))
  List.filled_by(names.size, i => "{names[i]} {times[i]}")
}

pub fn show_screen(tab: BrowserTab, name: Str) { tab.click(css("[role=tab]", text: name)) }

// Fills in the form for Klaus, who wants a classic cure from today.
pub fn begin_check_in(tab: BrowserTab, days: Int = 6) {
  tab.click("New guest")
  tab.type("Name", "Klaus")
  tab.type("Room", "301")
  tab.type("Days", "{days}")
}

pub fn check_in_klaus(tab: BrowserTab, button: Str = "Check in") {
  begin_check_in(tab)
  tab.click(button)
}

pub fn back_up(tab: BrowserTab) -> Text {
  for target in ["More", "Download a backup"] { tab.click(target) }
  (tab.downloads().last() else panic("nothing was downloaded")).text()
}

pub fn restore(tab: BrowserTab, backup: Str) {
  for target in ["More", "Restore a backup"] { tab.click(target) }
  choose_backup(tab, backup)
}

// Gives the open dialog a file that has this text.
pub fn choose_backup(tab: BrowserTab, backup: Str) {
  tab.add_file("backup.json", "application/json", backup.bytes)
  tab.type("Backup file", "backup.json")
}

// Fills in a closure for one day of March, and presses Save.
pub fn close_place(tab: BrowserTab, place: Str, day: Int, from: Str = "08:00", to: Str = "17:00") {
  show_screen(tab, "Closures")
  tab.click("Close a place")
  tab.type("Place", place)
  tab.type("Reason", "Repairs")
  for field in ["First day", "Last day, if any"] { tab.type(field, "2027-03-{day.zero_pad(2)}") }
  tab.type("From", from)
  tab.type("To", to)
  tab.click("Save")
}

pub fn add_outing(tab: BrowserTab, day: Str, from: Str, to: Str) {
  tab.click("Add an outing")
  for (field, typed) in [("Day", day), ("From", from), ("To", to)] { tab.type(field, typed) }
  tab.click("Save")
}

// Says yes to a rebooking, and prints nothing.
pub fn accept_list(tab: BrowserTab) {
  for target in ["Yes", "Close"] { tab.click(target) }
}

// The rows of the list that a rebooking asks about.
pub fn listed_moves(tab: BrowserTab) -> List<Text> {
  tab.texts(css(".rebooking tbody :is(td, th)")).chunks(5).map(row => row.join(" | "))
}

pub fn saved_spa(tab: BrowserTab) -> Spa {
  json.try_decode<Spa>(saved_text(tab)) else panic("the saved board can't be read")
}
