# Spa Treatment Cards

A booking board for the reception of a Hungarian thermal hotel. It spreads each guest's package of
baths and massages over their stay, and gives them a card for each day. It runs in the browser with
no server, and saves the board there. It's written in Stet, whose pages are experimental, and has
only been tried in Chromium.

    stet run --watch    # serves the page
    stet prove          # proves the claims
    stet test           # runs the tests, some of which need Chromium
    stet release        # writes the site to site/dist

## Using it

A first visit has a made-up week. The ⋯ menu clears it, and makes or restores a backup.

- **Choose a guest, and press a treatment in their package,** or drag it to the board. A green slot
  leaves room for the rest of the package. A red one says how many treatments would no longer fit,
  and an amber one means that the stay was that short already. Point at a closed slot to see why
  it's closed.
- **Plan the rest** books all that still fits, spread over the days that are left.
- **Press a booking** to move it, mark it used or return it to the package. You can also drag it,
  and rest on a day of the stay to turn the board there.
- **Cards** has everyone's card for the day, with rests, to stamp or print. Each is in its guest's
  language: English, Hungarian or German.
- Ctrl+Z undoes a change, and Escape puts a treatment down.

## The rules

1. Used, booked and unplaced treatments add up to the package that was bought.
2. Rest holds the guest and not the room. Cleaning holds the room and not the guest. Both start
   when the treatment ends, and mud is followed by an hour's rest.
3. A massage follows a soak (a thermal, herbal or carbonic bath) on the same day.
4. A guest has at most three treatments a day, and none twice. At most two are hot (thermal, herbal
   or mud), with two hours between them.
5. There's a clear day between mud packs, and between weight baths.
6. A treatment is given in a place that offers it, during the guest's stay. It starts on a quarter
   hour from 08:00, and its rest and cleaning are over by 17:00.
7. Nothing is booked in the past or marked used before it starts, and a used treatment can't be
   moved or returned. Undo does bring back an earlier board as it was, whatever the time is now.

The brief leaves these open, so they were decided here:

- The figures, places and four packages are made up, and are tables in `rules/house.stet` and
  `rules/guest.stet`. If you make one stricter, a saved board that breaks it will no longer load.
- A slot that leaves too few days is marked, but can still be taken.
- A stay is 1 to 14 whole days. It can't shrink past a booking, and nor can a package.
- A missed treatment stays booked, and shows as "unstamped", until it's moved or returned.
- A massage needs its soak to be booked. The two can be stamped in either order.

## What's proved

- Every board keeps rules 2 to 6, through any booking, move, stamp, return or change of guests. A
  refused change leaves the board as it was (`rules/spa.stet`, in the words of `promises.stet`).
- Each change keeps rule 7, for the time that it's given. Reading the clock is only tested.
- The counts keep rule 1, for each treatment and for the package, and none is negative
  (`tally.stet`).
- A slot is open exactly when the rules allow it, and exactly then can it be taken (`slots.stet`).
  Every slot that the board is given to offer is open (`openings.stet`). That it gets all of the
  open ones is only tested.
- Nobody is double-booked, called away within an hour of mud, or given three hot treatments in a
  day. Another guest's rest never closes a clean room, and cleaning never holds up a rested guest
  (`harms.stet`).

The claims and the code share the house's tables, and the one-line helpers that say when a booking
is past, when its rest and cleaning end, and which days a stay has. Those are only tested.

A saved board or a backup is checked against rules 1 to 6 each time that it's read.

## What's only tested

- **The forecast** of what a slot would leave over, and that Plan the rest books as much as can
  fit. Its two searches are compared with trying everything, on generated cases. Whatever it plans
  goes through the proved booking, so it can't break a rule.
- **All that the page draws and does:** the board, cards, forms, dragging, undo and saving. Two
  tabs share a board, though if both save within a few milliseconds one change can be lost.

No native speaker has read the Hungarian or the German. With 100 guests on the board, loading it or
picking a treatment took under half a second. It slows as they pile up, so the Guests screen can
forget those who have left.

## The code

In site/src, `rules/` has no vars or views. `desk.stet` has what's saved, `selection.stet` and
`hand.stet` have what the receptionist is doing, and `views/` draws it.

It uses Stet's look, icons, data tables, dialogs, menus, tabs, toasts, tooltips, shortcuts and undo.
These parts were left:

- **extra/data_table, for the board itself.** That's a timeline whose blocks span rows.
- **extra/sortable's lists.** A drop chooses a time and not an order, so only its `dragging` is used.
- **widgets/combobox.** The guests stay in view with their progress, so a search field filters them.
- **extra/panes.** The side columns have a natural width, and stack on a phone.
