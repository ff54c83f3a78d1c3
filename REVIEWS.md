# Reviews

## January 8, 2027: after exchanges (6018e0a)

The release build was used in Chromium, with the clock at 09:00 on Monday, March 1, 2027.

### Bugs

1. **A double click on "Take back" also takes back the next exchange, and nothing says so.**
   - Input: a guest has a classic cure from Monday to Friday. Exchange a mud pack for a massage, and
     then a thermal bath for a carbonic bath. Double-click "Take back" beside "Mud pack → Massage".
     It was seen with the clicks 80, 150 and 200 ms apart.
   - Right: only that exchange goes, and "Thermal bath → Carbonic bath" stays. The desk never chose
     that one, and the ticket has each button take back its own exchange, in one step of Undo. A
     double click on Save, on a slot or on "Check in and plan" does act just once.
   - Seen: both exchanges go, with no question or message, and are still gone after a reload. The
     guest has the thermal bath again, which they may have given up for their health. One Undo
     brings back only the second exchange.
2. **A double click on a closure's Remove button also removes the next closure.**
   - Input: close Sisi on March 2 for "Repairs", and then Hévíz for "Pump". On the Closures screen,
     double-click the Remove button in Sisi's row.
   - Right: only Sisi's closure goes. Nobody chose to open Hévíz.
   - Seen: both go, so nothing keeps bookings out of Hévíz. A message does name each one, but Sisi's
     says "Undo brings it back", and one Undo brings back only Hévíz's.

### For the owner to decide

These may be deliberate, and README.md names most of them, but each could hurt.

1. **Should a used exchange block a change of package?** A weekend guest exchanges the herbal bath
   for a carbonic one, uses it, and then wants Back and joints. The form refuses, with "Take an
   exchange back first", and "Take back" is refused too, since the bath is used.
2. **Should "Take back" offer to return a booking?** After Mud pack → Massage and Plan the rest,
   it's refused until a massage is returned by hand. It's also refused for Herbal bath → Weight bath
   once Weight bath → Herbal bath and Herbal bath → Thermal bath have followed, though nothing is
   booked.
3. **Is "Too few days" the right cause when more days won't help?** A weekend guest who has used
   both soaks, but not the massage, is told "Too few days: 1 treatment won't fit" with 13 days to
   go. The ticket counts soaks "in all", so this follows it, but it's an exchange that the guest
   needs. And in the ticket's case 6, with a thermal bath in hand, the panel says "Too few free
   slots" while the line above the board says "Every slot on this day leaves too few days".
4. **Is it all right for two tabs to lose a change without a warning?** README.md allows it within
   "a few milliseconds", but with 1,000 guests it happened to saves 40 ms apart, and to presses 0.3
   s apart. One tab said "Changed 84 bookings" and offered the new cards to print, while the other's
   stamp had erased the closure and the rebooking. It wasn't seen with 200 guests, or with presses a
   second apart.
5. **Should the page ask before it replaces a board that it can't read?** Under the warning to
   download a backup, one press of "Try a sample week" replaces it, and Undo then gives an empty
   board. The old text is still in the browser's storage, but the page has no way to get it out.

### Tried, with nothing else found

- The ticket's seven cases, apart from the plan in case 4 and the older backups in case 7.
- 234 random exchanges on 39 boards with closures and absences, with a plan for each guest. The
  form's figure, the panel, "Too few soaks" and how much was planned all agreed with a separate
  model.
- Picking up a treatment in 150 cramped fortnights of a grand cure, which took at most 0.11 s, and
  rebookings of up to 2,998 treatments among 1,000 guests, which took up to 4 s.
- 16 backups that were cut short, empty or against a rule, all of which were refused, and Undo, Redo
  and a reload after a restore.
- The exchange form by keyboard, over midnight, with a full storage, and after another tab's change.
- Odd names, lengths of stay and closure dates, Ctrl+Z in a dialog, a double click on the question
  about a missed treatment, and printing 48 changed cards, in dark mode too.

## January 8, 2027: a second look (356c6bc)

The release build was used in Chromium, with the clock at 09:00 on Monday, March 1, 2027, unless
another time is given. This review looked where the one above didn't.

### Bugs

No new bug was found. The code hasn't changed, so the two above are still open.

### For the owner to decide

None of these breaks a written rule, but each was seen, and each could hurt.

1. **Should a rebooking warn that the rest of a package will no longer fit?** A guest has a classic
   cure from Monday to Friday, with a thermal bath on Monday and a carbonic bath on Tuesday, both at
   10:00, and the rest fits. Close Gellért on Tuesday. The list moves the carbonic bath to Monday at
   10:45, as rule 14 says, and neither it nor the message after Yes gives a warning. The panel then
   says "Too few days: 1 treatment won't fit", though Wednesday, Thursday or Friday would have kept
   it all. By hand, that Monday slot would have been marked.
2. **Should a change in another tab end Undo without a word?** Remove a guest in one tab, and stamp
   someone else's card in a second. The first still says "Undo brings them back", but its Undo is
   now disabled, and Undo in the second takes back only the stamp. The guest and their bookings are
   gone for good. "Clear the board" loses its Undo in the same way. README.md doesn't say so.
3. **Should a plan rely on a soak that looks missed?** At 13:00, a weekend guest's 08:00 thermal
   bath is unstamped. Plan the rest, Early, books a mud pack at 13:00 and a massage at 14:30, with
   no soak between them. The panel says "The whole package is placed", while the board at once marks
   that massage "Soak not stamped". Rule 3 allows it, but if the bath was missed, the card sends the
   guest to a massage with no soak.
4. **Should a new guest's first day follow the board when it has turned by itself?** In the sample
   week, place Anna's thermal bath, which turns the board to Tuesday. New guest now starts on March
   2, so a guest who's at the desk today is checked in and planned from tomorrow, unless the
   receptionist notices the date in the form.
5. **Should the form say when it drops an outing?** A guest who stays from Monday to Friday is out
   all Friday. Save the stay as 4 days by mistake, and then as 5 again. The outing has gone without
   a message, and Plan the rest books a mud pack on Friday.

### Tried, with nothing else found

- 114 bookings picked up to be moved, on 38 random boards with closures, absences and exchanges, at
  random times of day. All 1,642 offered slots, and the figures on 454 of them, agreed with a
  separate model. So did 114 closures and outings on those boards, which rebooked 154 treatments,
  and the number of cards that each offered.
- Dragging by mouse and by touch, to another day, with a slip of the hand and with Escape, and a
  rebooking at a phone's size.
- A double click on Move, on a time to plan for, on "Return both", on the first of its two questions
  about missed treatments, and on a rebooking's Yes. None acted twice. On a card's stamp, it's two
  presses, and changes nothing.
- Ctrl+Z after placing, planning and returning, in the search field, and on a Hungarian keyboard.
- A reload, a closed tab and a killed browser just after a change, a tab that was frozen or reached
  by Back, a board saved in `:local`, a backup from before closures, and one with a byte order mark.
- Time zones from UTC−11 to UTC+14, both days on which the clocks change, and February 29.
- Half-typed dates, changing and removing among 60 sorted closures, searching without accents, and
  the print layout of one card and of a day's cards.
- 3,000 guests with 24,000 bookings, which loaded in 5 s. Moving a booking, forgetting those who had
  left and undoing that each took about half a second at most.
