# Reviews

Each review is of the commit that it names. The bugs in the two below have since been fixed, and README.md
says what holds today.

## 2027-01-09, of 69edb68

I read the code and its claims, and drove the page in Chromium with a clock that I could set.

- About 200 random rooms, with 12 random steps each: answers, moves, breakdowns, corrections, the clock
  and Undo. After each step I compared the turns, the longest harmless extension, who a longer one delays
  and the suggestion's minutes with a separate model, and checked rules 1 and 2. Nothing differed, and
  nothing panicked. Following all the advice always kept the limit, and no correction reordered the line.
- Two tabs, double clicks, shortcuts inside forms, odd names and numbers, a half-typed time, a person
  seated while their form was open, late Undo and Redo, midnight, and Undo after "Start over".
- Full storage and a saved desk that's cut short. The page says so in both cases.
- 24 computers and 24 requests for an hour each. A development build drew that in about 2 seconds with 30
  people waiting, 6 with 60, and 13 with 100.

Every case below begins on a new Today desk at 9:00, unless it says otherwise.

### Bugs

**1. Saving Room settings takes back what another tab did while the form was open, so people are seated
at a broken computer.**
- *Input:* Open Room settings in tab A. In tab B, put PC 1 out of order, and add Bo, who needs the
  scanner. He has "No turn today". In tab A, change only the delay limit to 15, and Save.
- *Right answer:* PC 1 stays out of order, or Save is refused. Nobody said that it works again, and
  README.md has both Undo and corrections keep another tab's work.
- *What it did:* With no warning, PC 1 was working in both tabs, and Bo was seated at it. The log said
  only "The room’s settings were changed. Bo has PC 1 until 9:30." Tab B couldn't undo it.
- Tab B's settings are lost in the same way. It saved closing at 5 pm, a limit of 5 and a seventh
  computer. Tab A then ticked one box and saved, and they were back at 8 pm, 10 and six.

**2. In a tab that has missed another's change, settings and reservations put the line off without
showing it.**
- *Input:* Ann has PC 1 until 10:00. In Room settings, set closing to 10:05 am. Another tab adds Bo, who
  needs the scanner for 30 minutes, and this tab doesn't hear of it. Save. (I wrote the other tab's desk
  to storage with no event, as the tests do with `is_heard: false`. A tab that does hear shows the warning.)
- *Right answer:* It's refused until the form names Bo, as a grant, move, breakdown or correction is.
  README.md says "Before Save, the form names everyone whose turn would be later or lost".
- *What it did:* The form named nobody, and Save went through. Bo lost his turn at 10:00, which only the
  log and its toast said, afterward.
- Likewise, reserving the scanner from 10:00 to 11:00 said "Nobody in the line would wait longer", and put
  Bo off from 10:00 to 11:00. There the log doesn't mention him either.

### For the owner to decide

These follow README.md or the claims, but could hurt someone.

1. **A late Redo seats someone in the past.** Ann has PC 1 until 10:00, and Bo waits for 30 minutes with
   the scanner. Choose "Ann has left", and Undo. Bo is shown waiting until 9:25, when you Redo. He then has
   PC 1 only until 9:30, the log says that he sat down at 9:00, and no toast calls him.
2. **A need can't be recorded while the scanner is taken.** Ann needs it and has PC 1, and Cy has PC 3,
   both until 10:00. Cy's form won't save the scanner, and points to "Move…", which doesn't offer PC 1. All
   that's left is to remove him and add him again, as the ticket complained of.
3. **Someone with no turn isn't protected by the limit.** With Ann and Bo as in 1, she asks for 60 minutes,
   and the advice is 10. Tick the adjustable desk for Bo by mistake, and the advice is all 60, as harmless.
   Grant it and untick the desk, and his turn has gone from 10:00 to 11:00, with a count of 0.
4. **A card can say that changing seats doesn't solve it, when one move would.** In a room of three plain
   computers, Ann has PC 1 and Cy PC 2 until 9:30, and Di has PC 3 until 9:45. Em has reserved PC 2 from
   9:45 to 10:15, and Bo waits for 30 minutes. Ann asks for 30, and the advice is 15. Once Em's reservation
   is moved to PC 3, all 30 are harmless.
5. **A shorter extension can be worse than the "Longest harmless" one.** One card gave 10 minutes as
   harmless, while 5 at the same seat put someone off by 15. The card does warn of that once 5 is chosen.
   It took some 27,000 random requests to find one.
6. **An earlier closing time can cut a turn short without a warning.** Bo waits for 2 hours with the
   scanner, from 10:00. Closing at 10:10 leaves him 10 minutes, and neither the form nor the log names him.
7. **A device whose date is wrong for a moment loses the day.** Set it a day ahead and then back, and the
   bookings and the log are gone, with no question asked and no Undo.

## 2027-01-09, of 1b1e6ad

The code is as it was for the review above, so its two bugs are still open. I read it again, and drove the
release build in Chromium, with real mouse and key events and a clock that I could set.

- The keyboard and where the focus goes, controls that stay in place after a press, a list of computers
  that's open as the minute changes, and three time zones.
- Storage that's blocked, a frozen tab, and coming back to the page with Back. Nothing was lost silently,
  and both the frozen tab and the restored one showed the other tab's work.
- Widths from 360 to 1366, with long names, Arabic names and names that look like HTML.
- More than 8 requests, and 72 timed rooms with up to 24 computers and 120 reservations. Nothing panicked.

Every case below begins on a new Today desk at 9:00.

### Bugs

**1. A double click on "Answer the first 8 as advised" also answers the requests that had no advice yet.**
- *Input:* Add four computers in Room settings. Add eight people who need nothing, then Ivy, who needs the
  scanner, and Jo, who needs the adjustable desk, all for 30 minutes. Add Kim, who waits for the scanner
  until 9:30, and reserve PC 2 for Lee at 9:30, with the adjustable desk. The ten who are seated ask for 10
  minutes each, Ivy and Jo last. Their two cards have no advice yet, and the button lists no delay.
  Double-click it.
- *Right answer:* The first eight are granted, and Ivy and Jo stay in the queue, as after one click. The
  button offered only that. README.md says that it "lists the delays that it would cause", and a double
  click on Decline or on the suggested move acts once.
- *What it did:* With the clicks 120 ms apart, it also declined Jo and granted Ivy's request, on advice
  that nobody had time to read. Kim's turn went from 9:30 to 9:40, which used up her whole limit, and the
  log doesn't mention her. Two quick presses of Enter do the same. One Undo brings back Ivy's and Jo's
  requests.

**2. On a phone, two ordinary full names push a card's swap button off the screen.** This is only layout.
- *Input:* At 390 wide, remove three computers. Seat Maria Rodriguez at PC 1 for 30 minutes, with "Reserve
  a computer". Add Christopher Johnson, and then Bo, who needs the scanner. Maria asks for 20 minutes.
- *Right answer:* The button fits its card, as the rest of the page fits a phone.
- *What it did:* "Maria Rodriguez swaps seats with Christopher Johnson" ran off the screen, which hid "at
  PC 3", and the page became 451 wide. With longer names at 360 wide, the Edit form opened partly off the
  screen too.

### For the owner to decide

1. **Someone leaving early can put a waiting person off, and nothing says so.** Ann needs the scanner and
   has PC 1 until 9:30. Cy has PC 3 until 9:10, and the rest are taken. Bo waits for 60 minutes, and then Di
   for 30 with the scanner. After "Ann has left", Bo gets PC 1, and Di goes from 9:30 to 10:00. Neither the
   log nor its toast names her, though "Working again" asks first in the like case. Here a swap is then
   suggested, which would more than make up for it.
2. **A look at Practice costs Today its Undo.** Take Bo out of the line by mistake, click Practice and then
   Today, and Undo is disabled. README.md doesn't say so. Also, once another tab has chosen Practice,
   reloading the real desk's tab opens Practice.
3. **Nobody is called if the device sleeps through their minute.** Bo's turn is at 9:30, and the clock
   jumps from 9:00 to 9:32. He's seated with no toast, and his time is running.
4. **Reservations make the largest room slower than README.md suggests.** With 24 computers, 30 people
   waiting, 8 requests and 120 reservations, one click usually froze the page for 2 to 3 seconds, and once
   for 9. Without the reservations it took 0.5 to 1.7, as README.md says.
5. **The room can't stay open past midnight.** A closing time of 2:00 am is saved with no warning, and the
   room is then closed, so nobody can be added.
6. **A toast can cover a phone's screen.** With 30 people waiting, a breakdown's toast gives every changed
   turn, and is taller than the window even at 1366 by 768.
