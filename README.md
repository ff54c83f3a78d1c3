# Spa Treatment Cards

A booking board for the reception of a Hungarian thermal hotel. It spreads each guest's package of
baths and massages over their stay, and gives them a card for each day. It runs in the browser with
no server, and saves the board there. It's written in Stet, whose pages are experimental, and has
only been tried in Chromium.

    stet run --watch    # serves the page
    stet prove          # proves the claims
    stet test           # runs the tests, some of which need Chromium
    stet release        # writes the site to site/dist

## Using it

A first visit has a made-up week. The ⋯ menu clears it, and makes or restores a backup.

- **New guest** sells a package. "Check in and plan" books it at once, at the time of day that's
  chosen, and plain "Check in" leaves it all to be placed. The first day starts as today,
  whichever day the board shows. The form also takes the times at which the guest arrives and
  leaves, and **Add an outing** is under their package.
- **Closures** closes a place for a lunch, a sick day or a repair, and lists those to change or
  remove. Closures and absences show in their lanes, and absences on the cards too.
- **Choose a guest, and press a treatment in their package,** or drag it to the board. A green slot
  leaves room for the rest of the package. A red one says how many treatments would no longer fit,
  and an amber one means that the stay was that short already. Point at a closed slot, or tab to
  it, to see why it's closed.
- **Plan the rest** books all that still fits, spread over the days that are left.
- **Exchange a treatment,** under the package, gives up an unplaced treatment for one of any other
  kind, and says first whether the rest would fit. Each exchange is listed there, with "Take back".
- **Press a booking** to move it, mark it used or return it to the package. You can also drag it,
  and rest on a day of the stay to turn the board there.
- **Cards** has everyone's card for the day, with rests, to stamp or print. Each is in its guest's
  language: English, Hungarian or German.
- Ctrl+Z undoes a change, and Escape puts a treatment down.

The board is saved in Stet's `:unsent` area, which outlasts a crash of the browser. One that an
earlier version saved in `:local` is moved there, so download a backup before going back to such a
version, and restore it afterward. If the saved board can't be read, a backup has its text as it is.
A version from before closures and absences, or before exchanges, drops them when it saves, and
can't read a board on which an exchange has been booked. So reload any tab that still has one open.

## The rules

1. Used, booked and unplaced treatments add up to the package that was bought, and for each kind,
   to what the guest has of it after their exchanges.
2. Rest holds the guest and not the room. Cleaning holds the room and not the guest. Both start
   when the treatment ends, and mud is followed by an hour's rest.
3. A massage follows a soak (a thermal, herbal or carbonic bath) on the same day. To place or plan
   it, the soak need only be booked, since cards are often stamped late.
4. A guest has at most three treatments a day, and none twice. At most two are hot (thermal, herbal
   or mud), with two hours between them.
5. There's a clear day between mud packs, and between weight baths.
6. A treatment is given in a place that offers it, during the guest's stay. It starts on a quarter
   hour from 08:00, and its rest and cleaning are over by 17:00.
7. Nothing is booked in the past or marked used before it starts, and a used treatment can't be
   moved or returned. Undo does bring back an earlier board as it was, whatever the time is now.
8. A move changes only a booking's place, day and time, and frees its old slot. Placing, moving and
   planning leave the guests and every other booking as they were.
9. A massage is stamped only once a soak before it is, and the only stamped soak before a stamped
   massage can't be unstamped. So no stamp, unstamp, move or return leaves a stamped massage without
   a stamped soak, unless it was so already: older boards and backups open with their stamps as they
   were.
10. "Check in and plan" checks a guest in and books what Plan the rest would, as one change and one
    step of Undo. If the package fits, all of it is booked, and nobody else's booking changes.
11. Apart from Undo and Redo, a treatment that has started is never moved or returned without a yes
    to whether the guest missed it. That includes one that starts while it's in hand, or while
    another question is open.
12. No treatment or its cleaning overlaps a closure of its place, and no treatment or its rest
    overlaps an absence of its guest, on any board, including a restored one. An absence is the time
    before a guest arrives, after they leave, or on an outing. Touching isn't overlapping.
13. Those times are quarter hours from 08:00 to 17:00, and hours end after they start. A closure
    covers at least one day, an outing is on a day of the stay, and a one-day guest leaves after
    arriving. Closures and absences may overlap each other. Older boards and backups open with none.
14. A new or changed closure or absence lifts the bookings that it overlaps, and any massage that's
    left without a soak. In order of day, time and lane, each that can keep its day and time does.
    Then each of the others takes its nearest open slot that starts at least 30 minutes from now, or
    returns to its package. The nearest day comes first, then the nearest time, and the earlier wins
    a tie. Its own place comes first, then the leftmost. Removing a closure or an absence moves
    nothing.
15. Rebooking keeps every house rule, and loses no treatment from a package. If it would lift one
    that's used or has started, the whole change is refused. That includes widening a closure over a
    past booking.
16. The bookings that would move or return are listed first. A yes changes exactly those, as they
    were listed, in one step of Undo, and offers the cards that changed. If the list is wrong by
    then, nothing changes, and the new list or the refusal is shown.
17. An exchange gives a guest one fewer of a kind that they have unplaced, and one more of any
    other, whether or not the rest then fits. Taking it back does the reverse. Each is one step of
    Undo, and changes no booking and no other guest.
18. Slots, forecasts and plans go by the guest's treatments as exchanged. Exchanges stay with the
    guest through any change, and the package keeps its name. Older boards and backups open with
    none.
19. A double click or tap never acts on a second row, or on anything else that has moved under the
    pointer. On "Take back" and a closure's Remove, it does just what a single press does. Undo,
    Redo, stamps, turning the day and keys count every press.
20. A saved board that can't be read is never replaced without a yes to a question that says so. The
    sample week, clearing and restoring each ask it, and a yes to their usual question doesn't count.
    Any other change is refused, Undo and Redo included, and its form keeps what was typed. That
    holds however late the board became unreadable.

What the desk is told:

- The board marks an unstamped massage "Soak not stamped" once all the soaks before it have ended
  and none is stamped.
- "Fits" counts only bookings. So where the guest form or the package panel says that treatments
  fit, it also counts the other guests who have an unplaced treatment and share a day with that
  stay, from today on.
- Where they say that treatments won't fit, the cause is "Too few soaks" if the guest's unplaced
  massages outnumber their unplaced soaks plus the days on which a massage could be placed now in an
  empty house, which has no closures and no other guests' bookings. So it's never said if the rest
  would fit there. Failing that, it's "Too few free slots" if more would fit in an empty house, and
  otherwise "Too few days". The guest's own absences and bookings stay put in both comparisons, so
  once they're planned around a full room, it may say "Too few days".
- The exchange form says what the package panel would say afterward. The line above the board says
  "Too few soaks" too, where it would have blamed the days. A move can end that shortage, though. So
  with a booking in hand, it's said of a slot only if that would leave the guest short, and of a day
  only if all its slots would, and no other day's lets the rest fit.
- A slot that's barred names its closure or absence, whatever else is against it, unless its time
  has passed.
- Remove guest asks first, with the name and how many used and booked treatments will go. Undo
  brings them back.
- A change that can't be saved is still made. Any message that confirms it says that it isn't saved,
  and a standing warning says to work in this tab alone until it is.

The limits:

- A slot that would itself cause a shortage of soaks says "Leaves too few days" until it's booked.
- Undo keeps 50 steps. Any change in another tab ends it, even while a message says that Undo brings
  something back.
- Two tabs share a board, but if both save at nearly the same time, one change can be lost without a
  warning. On a small board, that means within a few milliseconds. With 1,000 guests, it happened to
  saves 40 ms apart, and to presses 0.3 s apart. It wasn't seen with 200 guests, or with presses a
  second apart.
- Rebooking goes by nearness alone, and may leave the rest of a package unable to fit.
- Plan the rest counts a soak that has ended unstamped, so it may book a massage that's at once
  marked "Soak not stamped".
- A used exchange can rule out a package, since it can't be taken back.
- To change a standing closure that would reach a past booking, give it a last day and add a new
  one.
- Stays begin in the years 2000 to 2999, so the sample week needs a date from January 6, 2000 to
  December 30, 2999. On any other, the page says to check the device's date and leaves the board as
  it was, which is empty on a first visit.

The brief leaves these open, so they were decided here:

- The figures, places and four packages are made up, and are tables in `rules/house.stet` and
  `rules/guest.stet`. If you make one stricter, a saved board that breaks it will no longer load.
  `rules/harms.stet` and `rules/plain_forecast.tests` repeat the rules' figures on purpose, so
  change those too.
- A slot that leaves too few days is marked, but can still be taken.
- A stay is 1 to 14 days. It can't shrink past a booking, and nor can a package. It drops any
  outings that it leaves outside.
- A missed treatment stays booked, and shows as "unstamped", until it's moved or returned. Once its
  guest has left, the Guests screen just counts it as booked.
- A dialog won't change or remove a guest or a closure, or replace a board, that another tab has
  changed since it opened. Close it and begin again. Nor is a guest removed if the counts in that
  question have changed.
- A page that was open when the saved board became unreadable still shows the last one that it read.
  A backup has the unreadable text, so the ⋯ menu then offers "Download the board as shown" too.
- After a yes to losing an unreadable board, there's nothing to undo. That yes is refused if the
  saved text has changed since the question.
- On "Take back" and Remove, two presses are a double one if the browser counts them so, or if the
  page gets them within half a second.
- For a one-day guest, a blank time counts as 08:00 or 17:00, so arriving at 17:00 is refused.
- A no to a rebooking goes back to its form. A list is also out of date if a name or a room in it
  has changed. If the new list would be empty, nothing changes, and the form says to save again.
- The cards that are offered after a yes are those from today on that differ in any way, such as by
  a new room or an outing. A change that moves no booking offers none.
- When a guest is changed, the form's forecast is for the board as rebooking would leave it.
- "Return both" asks about each of the two that has started, and one no keeps both. After a no to a
  move, the treatment is put down.
- "Take back" is refused unless the guest has an unplaced treatment of the kind that they got, since
  rule 1 has to hold and no booking is dropped unasked. Return one to the package first, or take
  back the later exchange that gave it up. Otherwise exchanges can be taken back in any order.
- A change of package is refused if, with the guest's exchanges, it would leave fewer than none of a
  kind, or fewer than are booked or used. No exchange is dropped to make it fit. Only the totals
  count, so two exchanges that cancel out are no obstacle.

## What's proved

The proofs are about the rules, and not the screen. These gaps apply to all of them:

- That a button or a form passes on what it showed, and that the page shows and saves the answer
  that it gets, is only tested. So is the step that hands a forecast to the panel and the forms.
- They cover one step on one board. Undo, Redo, restoring and clearing replace the whole board, so
  what's said below of a change doesn't apply to them, nor to two tabs that save at once.
- They trust the house's tables: each treatment's length, rest, cleaning and places, and what each
  package has. A wrong figure there would change a rule and its proof together.

The board (`spa.stet`, `promises.stet` and `harms.stet`):

- Every board keeps rules 2 to 6 and 12. Nobody is double-booked, hurried, overheated, or booked for
  a massage with no soak booked before it. Nobody is booked outside the hours or their stay, in a
  closed place, or while they're away. `harms.stet` proves this a second time, in its own figures.
- Another guest's rest doesn't close a clean room, and cleaning doesn't hold up a rested guest.
- An empty house turns nobody away, even if a closure overlaps their rest or an absence their
  cleaning. Only a massage has to wait, for its soak.
- A step that's refused leaves the board as it was. That "Return both" and "Forget those who have
  left" do all of their steps or none isn't proved.
- A guest is changed or removed only if nobody has changed their details in the meantime.

Counts and exchanges (`tally.stet`, `guest.stet`, `spa.stet` and `harms.stet`):

- Used, booked and unplaced treatments add up as rule 1 says. Used ones are the guest's stamped
  bookings, booked ones are their others, and no count is negative.
- An exchange, or taking one back, leaves the guest one fewer of one kind and one more of the other,
  and adds or removes just that line of their list. Nothing else about them changes, and nor does
  any booking, closure or other guest.
- Either is refused exactly when the guest has been changed in the meantime, or has no unplaced
  treatment of the kind that they'd give up.
- However much is exchanged, a guest has as many treatments as they bought. No slot, plan or booking
  gives them more of a kind than their exchanges leave them.

Slots and plans (`slots.stet`, `openings.stet` and `forecast.stet`):

- The slots that are offered for a day are all those that the rules allow, and no others. A day has
  "no slots" only if that's so.
- A slot can be taken exactly when it's open, given any yes that rule 11 needs. Taking it changes no
  guest and no other booking, and a move frees its old slot.
- Plan the rest books only for its guest, changes no guest or earlier booking, and is never refused.
- If the forecast is that the rest fits, Plan the rest books it all. Otherwise it leaves no more
  than the forecast said. That holds for the same board and minute: a forecast reserves nothing.
  The colors and figures on the slots, and that what "won't fit" really can't, are only tested.
- "Check in and plan" does the same for a new guest. It's refused only if the check-in is. That it's
  one step of Undo is only tested.
- Planning, forecasting and listing slots always finish and never crash, given enough memory. That
  isn't proved of rebooking, which Change guest also runs for its forecast.

Too few soaks (`soaks.stet`):

- If a guest is found to be short of soaks, then however their unplaced treatments were booked from
  now on, even in an empty house, a massage would be left over. That every guest who's short is
  found, and that the page says "Too few soaks" only of those, is only tested.

Time and stamps (`spa.stet`, `app.stet` and `sample.stet`):

- Booking, moving, stamping and returning keep rule 7.
- A treatment that has started is moved or returned only after a yes to a question about that very
  booking. The question's words are only tested, and so is that a second one needs its own yes.
- Each booking, move, stamp, return, plan and rebooking goes by a time that's read from the clock
  for it. Only the sample week is made at other times. That the clock gives the right local time,
  and is read again after each question, is only tested.
- No change leaves a stamped massage without a stamped soak before it, unless it was so already.
  Stamping or unstamping a booking is refused only for rule 7 or 9.
- No date on the device crashes the sample week with a day that's out of range. That it keeps the
  house's rules, and which dates it's refused on, are only tested.

Rebooking (`rebooking.stet`, `app.stet`, `spa.stet` and `harms.stet`):

- A rebooking changes exactly the bookings in its list, as they're listed, or nothing.
- It lifts only what the closure or absence overlaps, and a massage that would lose all its soaks.
  It never lifts one that's used or has started.
- Each stays the same guest's same treatment. It keeps its day and time, starts at least 30 minutes
  from now, or is listed as returned. Which slot it gets, and that it's returned only if there's
  none, is only tested.
- No booking changes until the page has asked about that very list. That the dialog shows the list,
  with the right names and rooms, and that only its Yes button counts as a yes, is only tested.
- It's refused only if the list is out of date, it would lift one that's used or has started, the
  guest or closure has been changed in the meantime, or a stay or package would shrink past a
  booking.
- Removing a closure or an absence moves no booking.

An unreadable board (`app.stet` and `board_menu.stet`):

- The page saves only once it has looked at the saved board and found nothing unreadable, or has had
  a yes to the question about losing it. Moving an earlier version's board is left out. The look
  itself, the question's words, and that it looks again after each question are only tested.

## What's checked as it runs

A saved board or a backup is checked against rules 1 to 6, 12 and 13 each time that it's read. So
are its exchanges: each is between two different kinds, and together they leave no count below zero.
The forms check rule 13 too, and the guest form checks those counts.

## What's only tested

- **That a forecast is never too gloomy,** so that what "won't fit" really can't, and Plan the rest
  books as much as can be booked.
- **The figure on each open slot and each day,** of what taking it would leave over. This and the
  last are compared with `rules/plain_forecast.tests`, which tries every time and place and shares
  only the house's tables. The generated boards have up to 40 guests, every package, and stays of up
  to 14 days, with and without closures, absences and exchanges.
- **The slot that rebooking gives each treatment** (rule 14), which is compared on such boards with
  `rules/plain_rebooking.tests`, and **which cards are offered** afterward.
- **The reason that's given** for a closed slot or a refusal, and the choice between "Too few
  soaks", "Too few free slots" and "Too few days", which is compared with the plain forecast too.
- **That the exchange form says what the panel then does,** and that the guest form keeps a guest's
  exchanges.
- **The count of other guests** with treatments to place, and **when "Soak not stamped" shows.**
- **All that the page draws and does:** the board, cards, forms, dragging, undo, saving, telling the
  local time, sharing a board between tabs, and returning a soak with its massage as one step.
- **Double presses** (rule 19). `presses.tests` compares one with a single press, by mouse and by
  finger, on the buttons of several screens and questions. A new button that removes its row needs
  `data-removes-row`. A double tap on a board that's slow to draw was only tried by hand.
- **A full storage.** A change still shows on the board, under a warning that stays until a later
  change is saved, and its own message says that it isn't saved. A backup has that change. A reload
  loses it, so the browser asks first.

No native speaker has read the Hungarian or the German. That a booking outlasts a killed browser was
tried by hand. With 1,000 guests and 9,000 bookings, the board loaded in one or two seconds, and
picking a treatment, stamping one or checking in with a plan took under 0.2 s. With 200 more
staying, all unplanned, each change took 1.5 s. It slows as they pile up, so the Guests screen can
forget those who have left. On a board of that size, listing or making a rebooking of 100 treatments
took under a second. With all its bookings still to come, closing a tub for good rebooked 2,000, and
the list and the yes took about 10 s each. With 1,000 guests, making an exchange or taking one back
took under half a second.

## The code

In site/src, `rules/` has no vars or views. `desk.stet` has what's saved, `selection.stet` and
`hand.stet` have what the receptionist is doing, and `views/` draws it.

It uses Stet's look, icons, data tables, dialogs, menus, tabs, toasts, tooltips, shortcuts and undo.
These parts were left:

- **extra/data_table, for the board itself.** That's a timeline whose blocks span rows.
- **widgets/dialog's `confirm`, for a rebooking.** It takes only text, so that question is an
  `AlertDialog` with a data table.
- **extra/sortable's lists.** A drop chooses a time and not an order, so only its `dragging` is
  used.
- **widgets/combobox.** The guests stay in view with their progress, so a search field filters them.
- **extra/panes.** The side columns have a natural width, and stack on a phone.
