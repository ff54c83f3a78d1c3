# Spa Treatment Cards

This is a booking board for the reception of a Hungarian thermal hotel. A guest buys a package, such
as ten baths and massages in six days. The board spreads those over the stay, keeps the house's
rules on order, spacing and rest, and prints a card for each day. It runs in the browser with no
server, and saves the board there. It's written in Stet, whose pages are experimental, and has only
been tried in Chromium.

## Sell a package and print a card

1. Run `stet run --watch` in this folder, and open the address that it prints.
2. A first visit has a made-up week. Open the ⋯ menu, choose **Clear the board**, and press
   **Clear**. That removes every guest, so don't do it on a board that's in use.
3. Press **New guest**. Type "Anna Tóth" as the name and "12" as the room, choose **Weekend soak**,
   and set **First day** to tomorrow, since today's slots may have passed. The form says that the
   package fits.
4. Press **Check in and plan**. The page says "Checked in Anna Tóth and booked 4 treatments.", and
   turns to her first day.
5. Press **Print this card**, under her card. It has these lines:

       10:00–10:30  Thermal bath, Sisi tub
       10:30–10:45  Rest
       12:30–13:00  Mud pack, Hévíz room
       13:00–14:00  Rest

To check the program, run `stet prove` for its claims and `stet test` for its tests, some of which
need Chromium. `stet release` writes the site to site/dist.

## What's proved

The proofs are about the rules, and not the screen. Each covers one step on one board, so what's
said of a change doesn't apply to Undo, Redo, restoring, clearing or two tabs that save at once.
They trust the house's tables of lengths, rests, cleaning, places and packages.

- **Every board keeps the house's rules.** Nobody is double-booked, hurried, overheated, or booked
  for a massage with no soak booked before it. Nobody is booked outside the hours or their stay, in
  a closed place, or while they're away. `harms.stet` proves this again in its own figures.
- **Nobody waits needlessly.** Another guest's rest doesn't close a clean room, and cleaning doesn't
  hold up a rested guest. An empty house turns nobody away, even if a closure overlaps their rest or
  an absence their cleaning. Only a massage has to wait, for its soak.
- **A step changes nothing else.** Booking, moving, returning, stamping and planning change no guest
  or closure. Checking in, changing or removing a guest changes no other guest and no closure. A
  refused step changes nothing. A guest is changed or removed only if nobody has changed their
  details in the meantime.
- **The counts add up.** Used, booked and unplaced treatments make up the package, where the used
  ones are the stamped bookings, and no count is negative. However much is exchanged, a guest has as
  many treatments as they bought, and no more of a kind are booked than their exchanges leave them.
- **An exchange swaps one treatment for another,** and so does taking it back. It changes just that
  line of the guest's list, and no booking. It's refused exactly when the guest has been changed in
  the meantime, or has no unplaced treatment of the kind that they'd give up.
- **The offered slots are all those that the rules allow, and no others.** A day has "no slots"
  only if that's so. A slot can be taken exactly when it's open, given any yes that's needed. Taking
  it changes no other booking, and a move frees its old slot.
- **A plan books at least what the forecast said would fit,** on the same board and in the same
  minute, since a forecast reserves nothing. Plan the rest books only for its guest, keeps the
  earlier bookings, and is never refused by a rule. "Check in and plan" does the same, and is
  refused only if the check-in is. Planning, forecasting and listing slots always finish and never
  crash, given enough memory. That isn't proved of rebooking, which Change guest also runs for its
  forecast.
- **A guest who's found short of soaks really is.** However their unplaced treatments were booked
  from now on, even in an empty house, a massage would be left over.
- **Nothing is booked in the past, stamped early, or moved or returned once it's used.** A treatment
  that has started is moved or returned only after a yes about that very booking. Each booking,
  move, stamp, return, plan and rebooking goes by a time that's read from the clock for it. Only the
  sample week is made at other times, and no date crashes it with a day that's out of range.
- **No change leaves a stamped massage without a stamped soak before it,** unless it was so already.
  Stamping or unstamping a booking is refused only for that, or because it hasn't started.
- **A rebooking changes exactly the bookings in its list, or nothing,** and not until the page has
  asked about that very list. It lifts only what's in the way, and never what's used or has started.
  Each stays the same guest's same treatment, and keeps its day and time, starts at least 30 minutes
  from now, or is listed as returned. It's refused only if the list, guest or closure is out of
  date, it would lift one that's used or has started, or a stay or package would shrink past a
  booking. Removing a closure or an absence moves no booking.
- **The page looks before it saves.** It saves only once it has found nothing unreadable, or has had
  a yes to losing that. Moving an earlier version's board is left out.

## What's only tested

- **All that the page draws and does is only tested.** That covers the board, cards, forms,
  dragging, Undo, saving, a full storage, sharing a board between tabs and telling the local time.
  It also covers each question's words and buttons, and that a form passes on what it showed and
  shows the answer that it gets.
- **A forecast isn't proved never to be too gloomy.** That what "won't fit" really can't, the figure
  on each slot and day, and the cause that's given are compared with `rules/plain_forecast.tests`,
  which tries every time and place. The generated boards have up to 40 guests, every package, and
  stays of up to 14 days, with and without closures, absences and exchanges. The choice of a cause
  for the line above the board is tested by examples.
- **The slot that rebooking picks,** and that it returns a treatment only if there's none, are
  compared on such boards with `rules/plain_rebooking.tests`. The cards that it offers are tested.
- **The steps around a question aren't proved.** Tests check that the clock and the saved board are
  read again after each one, that a second missed treatment needs its own yes, and that unreadable
  text is recognized. They also check that "Return both", "Forget those who have left" and "Check in
  and plan" are each one step.
- **Tests alone cover** the reason that's given for a closed slot or a refusal, the count of other
  guests with treatments to place, "Soak not stamped", and the sample week's rules and dates.
- **A double press is compared with a single one** in `presses.tests`, by mouse and by finger.

A saved board or a backup is checked each time that it's read, against the house's rules and those
on counts, closures, absences and exchanges. The forms check the hours, days and counts too.

A booking was seen by hand to outlast a killed browser, and a double tap was tried by hand on a slow
board. No native speaker has read the Hungarian or the German.

## The rules

The brief leaves much open, so many of these were decided here.

### The house

- Rest holds the guest and not the room. Cleaning holds the room and not the guest. Both start when
  the treatment ends, and mud is followed by an hour's rest.
- A massage follows a soak (a thermal, herbal or carbonic bath) on the same day. To place or plan
  it, the soak need only be booked, since cards are often stamped late.
- A guest has at most three treatments a day, and none twice. At most two are hot (thermal, herbal
  or mud), with two hours between them. There's a clear day between mud packs, and between weight
  baths.
- A treatment is given in a place that offers it, during the guest's stay. It starts on a quarter
  hour from 08:00, and its rest and cleaning are over by 17:00.

### Guests, packages and exchanges

- Used, booked and unplaced treatments add up to the package that was bought, and for each kind, to
  what the guest has of it after their exchanges.
- A stay is 1 to 14 days. A new one starts as today, whichever day the board shows. Neither a stay
  nor a package can shrink past a booking, and a stay drops any outings that it leaves outside.
- "Check in" leaves the package to be placed. "Check in and plan" also books what Plan the rest
  would, from the chosen time of day, in one step of Undo.
- "Remove guest" asks first, with the name and how many used and booked treatments will go. Undo
  brings them back.
- "Exchange a treatment" gives a guest one fewer of a kind that they have unplaced, and one more of
  any other, whether or not the rest then fits. "Take back" does the reverse, in any order, but only
  while the guest has an unplaced treatment of the kind that they got. Each is one step of Undo.
- Slots, forecasts and plans go by the treatments as exchanged. Exchanges stay with the guest
  through any change, and the package keeps its name. A change of package is refused if, with them,
  it would leave fewer than none of a kind, or fewer than are booked or used. Only the totals count,
  so two exchanges that cancel out are no obstacle.

### Placing, and what fits

- Press a treatment in the package, or drag it to the board, to see its slots. Press a booking to
  move it, mark it used or return it, or drag it and rest on a day of the stay to turn there. A move
  changes only its place, day and time. Escape puts a treatment down, and Ctrl+Z undoes a change.
- A green slot leaves room for the rest of the package. A red one says how many treatments would no
  longer fit, and an amber one means that the stay was that short already. Any of them can be taken.
- A closed slot says why when you point at it or tab to it. It names its closure or absence,
  whatever else is against it, unless its time has passed.
- "Plan the rest" books all that still fits, spread over the days that are left.
- "Fits" counts only bookings. So where the guest form or the package panel says that treatments
  fit, it also counts the other guests who have an unplaced treatment and share a day with that
  stay, from today on.
- Where they say that treatments won't fit, the cause is "Too few soaks" if the guest's unplaced
  massages outnumber their unplaced soaks plus the days on which a massage could be placed now in an
  empty house, which has no closures and no other guests' bookings. Failing that, it's "Too few free
  slots" if more would fit in an empty house, and otherwise "Too few days". The guest's own absences
  and bookings stay put in both comparisons, so once they're planned around a full room, it may say
  "Too few days".
- The exchange form says what the panel would say afterward. For a guest who's being changed, the
  guest form goes by the board as rebooking would leave it.
- The line above the board blames the days, unless the panel says "Too few soaks". Moving a booking
  can end that shortage. So with one in hand, the line blames the soaks for a slot only if that
  would leave the guest short, and for a day only if all its slots would, and no other day's lets
  the rest fit.

### Time, stamps and cards

- Nothing is booked in the past or marked used before it starts, and a used treatment can't be moved
  or returned. Undo and Redo do bring back a board as it was, whatever the time is now.
- A missed treatment stays booked, and shows as "unstamped", until it's moved or returned. Once its
  guest has left, the Guests screen just counts it as booked.
- A treatment that has started is moved or returned only after a yes to whether the guest missed it,
  even if it starts while it's in hand or while another question is open. After a no to a move, it's
  put down. "Return both", for a soak and its massage, asks about each that has started, and one no
  keeps both.
- A massage is stamped only once a soak before it is, and the only stamped soak before a stamped
  massage can't be unstamped. Older boards and backups open with their stamps as they were.
- An unstamped massage is marked "Soak not stamped" once all the soaks before it have ended and none
  is stamped.
- The Cards screen has everyone's card for the day, with rests and absences, to stamp or print. Each
  is in its guest's language: English, Hungarian or German.

### Closures, absences and rebooking

- The Closures screen closes a place. An absence is the time before a guest arrives or after they
  leave, which the guest form takes, or an outing, which is added under their package.
- No treatment or its cleaning overlaps a closure of its place, and no treatment or its rest
  overlaps an absence of its guest. Touching isn't overlapping. Closures and absences show in their
  lanes, and may overlap each other.
- Their times are quarter hours from 08:00 to 17:00, and hours end after they start. A closure
  covers at least one day, and an outing is on a day of the stay. A one-day guest leaves after
  arriving, where a blank time counts as 08:00 or 17:00, so arriving at 17:00 is refused.
- A new or changed closure or absence lifts the bookings that it overlaps, and any massage that's
  left without a soak. If one of those is used or has started, the whole change is refused. Removing
  a closure or an absence moves nothing.
- In order of day, time and lane, each lifted treatment that can keep its day and time does. Then
  each of the others takes its nearest open slot that starts at least 30 minutes from now, or
  returns to its package. The nearest day comes first, then the nearest time, and the earlier wins a
  tie. Its own place comes first, then the leftmost.
- The bookings that would move or return are listed first. A no goes back to the form, and a yes
  changes exactly those, in one step of Undo. If the list is wrong by then, even in a name or a
  room, nothing changes, and the new list or the refusal is shown. If the new list would be empty,
  the form says to save again.
- After a yes, the page offers to print the cards from today on that differ in any way. A change
  that moves no booking offers none.

### Saving, tabs and presses

- The board is saved in Stet's `:unsent` area, which outlasts a crash of the browser. The ⋯ menu
  makes or restores a backup. Older boards and backups open with no closures, absences or exchanges.
- A change that can't be saved is still made, and a backup has it. Any message that confirms it says
  that it isn't saved, and a warning says to work in this tab alone until a later change is saved. A
  reload loses it, so the browser asks first.
- A saved board that can't be read is never replaced without a yes to a question that says so. The
  sample week, clearing and restoring each ask it, and a yes to their usual question doesn't count.
  Any other change is refused, Undo and Redo included, and its form keeps what was typed. That holds
  however late the board became unreadable.
- That yes is refused if the saved text has changed since the question, and leaves nothing to undo.
- A backup of an unreadable board has its text as it is. A page that was open already still shows
  the last board that it read, so its menu offers "Download the board as shown" too.
- A dialog won't change or remove a guest or a closure, or replace a board, that another tab has
  changed since it opened. Close it and begin again. Nor is a guest removed if the counts in that
  question have changed.
- A double click or tap never acts on a second row, or on anything else that has moved under the
  pointer. On "Take back" and a closure's Remove, it does just what a single press does, and two
  presses within half a second count as double too. Undo, Redo, stamps, turning the day and keys
  count every press.

## The limits

- A slot that would itself cause a shortage of soaks says "Leaves too few days" until it's booked.
- Undo keeps 50 steps. Any change in another tab ends it, even while a message says that Undo brings
  something back.
- If two tabs save at nearly the same time, one change can be lost without a warning. On a small
  board, that means within a few milliseconds. With 1,000 guests, it happened to saves 40 ms apart,
  and to presses 0.3 s apart. It wasn't seen with 200 guests, or with presses a second apart.
- Rebooking goes by nearness alone, and may leave the rest of a package unable to fit.
- Plan the rest counts a soak that has ended unstamped, so it may book a massage that's at once
  marked "Soak not stamped".
- A used exchange can rule out a package, since it can't be taken back.
- To change a standing closure that would reach a past booking, give it a last day and add a new
  one.
- Stays begin in the years 2000 to 2999, so the sample week needs a date from January 6, 2000 to
  December 30, 2999. On any other, the page says to check the device's date and leaves the board as
  it was, which is empty on a first visit.
- A board that an earlier version saved in `:local` is moved, so download a backup before going back
  to such a version, and restore it afterward. A version from before closures and absences, or
  before exchanges, drops them when it saves, and can't read a board on which an exchange has been
  booked. So reload any tab that still has one open.
- The page slows as guests pile up, so the Guests screen can forget those who have left. With 1,000
  guests and 9,000 bookings, it loaded in one or two seconds. Picking a treatment, stamping one or
  checking in with a plan took about 0.2 s at most, and an exchange under half a second. Picking up
  a booking to move it, in a stay of 14 days, took 2 s. Rebooking 100 treatments took under a
  second, and 2,000 took about 10 s for the list and again for the yes. With 200 more guests
  staying, all unplanned, each change took 1.5 s.

## The code

In site/src, `rules/` has the rules and their claims, with no vars or views. `store.stet` saves the
board and says whether it's safe, and `desk.stet` has each change to it. `selection.stet` and
`hand.stet` have what the receptionist is doing, and `views/` draws it. `rules/shortfall.stet`
decides why treatments won't fit, and `fit_words.stet` says so.

The figures, places and four packages are made up, and are tables in `rules/house.stet` and
`rules/guest.stet`. If you make one stricter, a saved board that breaks it will no longer load.
`rules/harms.stet` and `rules/plain_forecast.tests` repeat the rules' figures on purpose, so change
those too. A new button that removes its row needs `data-removes-row`.

The page uses Stet's look, icons, data tables, dialogs, menus, tabs, toasts, tooltips, shortcuts and
undo. These parts were left:

- **extra/data_table, for the board itself.** That's a timeline whose blocks span rows.
- **widgets/dialog's `confirm`, for a rebooking.** It takes only text, so that question is an
  `AlertDialog` with a data table.
- **extra/sortable's lists.** A drop chooses a time and not an order, so only its `dragging` is
  used.
- **widgets/combobox.** The guests stay in view with their progress, so a search field filters them.
- **extra/panes.** The side columns have a natural width, and stack on a phone.
