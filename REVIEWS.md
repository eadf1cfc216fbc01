# Reviews

## 2027-01-09, a second look, where the first didn't go (8a02492)

**One bug was found.**

### The bug: once the desk has shifted under a still mouse, a click lands far from the stamp

**Input.** In a 1440 × 800 window, open `?case=1&desk=10`.

1. Press L, and step to 3:45 pm with `.`. Pencil nothing.
2. Point at (783, 487), in A's green box, and don't move the mouse again.
3. Press Escape, and then P. The stamp stays at (783, 487).
4. At 3:45 pm, the stamp is in A's green box and its sight is green. Click.

**The right answer** is "Approved A." SPEC.md says that each sheet is marked exactly where it lay
beneath the stamp, and README.md that the stamp follows the pointer. The pointer is hidden over the
desk, so the stamp is all that the player has to aim by. The same click without the visit to the
pencil does approve A.

**What it did.** The stamp jumped to (462, 430) as it came down: "That hit the red box on A. Every
permit is canceled." A press of ink was spent. It also hit the red box at 1920 × 950, and missed
every box at 1366 × 650 and 1280 × 720. At 1100 × 800, where the desk doesn't shift, it approved A.

These do the same, at 1440 × 800 unless a size is given. Any move of the mouse before the click puts
the stamp back under the pointer.

- **Going into the pencil.** Point at (783, 487), press L, step to 3:45 pm and click. The pencil is
  shown in A's green box, but the press is penciled at (1147, 551): "Couldn't renew C".
- **With a plan in pencil,** pressing N moves a click from (783, 487) to (462, 430), and the end of
  the clerk's turn moves it to (1147, 551).
- **After "Apply again",** the stamp is shown where the last attempt left it, and the click lands
  where the button was.
- **After scrolling** by the wheel, in case 6 at 1366 × 650, it lands 113 units below the stamp.

### What else was tried, in the built page in Chromium

- **129 whole attempts** at random desks and strictnesses, mixing stray presses with the chalk spot,
  followed with slips. Advice that was followed never failed, and the stamp's sight always foretold
  the press. No attempt was won after the warning about ink. The file's times, counts and number of
  marks agreed with the play. Advice and the "Strictness" dialog never took half a second.
- **18 window sizes** from 320 to 2,560 wide, in play, with eight pencil presses, in each dialog and
  in the file. Every button could be reached. Dark mode and the file's print style were legible.
- **Keys and buttons:** Caps Lock, Meta, shifted digits, a held Space, a held arrow as the focus
  moves, Escape in a dialog while planning, and the mouse's other buttons.
- **The clock** at each pace from 30 to 240 frames a second, and the timeline after eight office days.
- **Storage** that's blocked or full, which the page reports, a browser with no sound, and addresses
  with a part missing or added.

### For the owner to decide

1. **A double click on a paused desk costs ink.** The notice says "Press the desk to carry on", and
   the first click does, but the second stamps. In case 2, that's the only press to spare. README.md
   guards against this only where the first click closes a dialog or the file.
2. **A plan that was penciled late makes every later attempt wait for it.** Watch case 1 for a
   minute, pencil the shed plan from Thursday at 3:45 am, and ask for 1 hour. The first ring is 64
   seconds away, though the same presses would win on Monday. After three minutes the days' names
   repeat, so the list can say "Monday 3:45 pm" of a press that's a week off.
3. **A damaged `desk` gives another desk without a word.** `?case=2&desk=8%20` is the case's first
   desk, 7, while the address goes on saying 8.

One thing is only untidy. On a phone that's 667 wide when held sideways, the page is 13 pixels too
wide, and the Sound button hangs over its edge.

## 2027-01-09, after the stricter office (d8180c3)

**No bug was found.**

### What was tried

- **The dealer,** on desks 0 to 299 and 1,000 to 6,999 of every case, at every strictness. Each was
  dealt. No strictness was refused where the clerk's search had a way, or had a lower count than a
  milder one.
- **Advice and the pencil,** on 1,127 random strict desks, through the rules alone. Following the
  advice, and the rings of 3,127 plans that were given room, won every time, with slips as large as
  promised.
- **The built page in Chromium,** for 2,100 random steps against a separate model that read only the
  drawn boxes and printed terms. The steps mixed real and pencil presses, moving and rubbing out,
  pausing, starting over and 67 changes of strictness. The permits, ink, plan and address always
  agreed with the model.
- **Marks** were under the pointer on a moving desk, on a laptop and an emulated phone held either way.
- **Odd addresses,** with a repeated, signed or badly escaped `strict`, the largest and smallest desk
  numbers, and the site in a folder.
- **Doing things twice or at a bad time:** double clicks and taps, keys in the dialog and on the
  timeline, a dialog as the clerk wins, a save that's cut short, and a save from a second tab.

### For the owner to decide

README.md gives each of these rules, so none is counted as a bug.

1. **Case 6 can never be played 3 hours stricter, though it can nearly always be won.** The ticket
   offers 3 hours without exception, but the clerk gives up, since it wants an hour and a half between
   presses. The pencil asks for only an hour. With that, 99 of case 6's first 100 desks have a way
   that passes the pencil's check, 91 of them with 30 units of room. So do all 18 of the first 100
   that are refused in cases 4 and 5.

   At `?case=6&desk=8&strict=3`, the page gives the usual office. Yet these presses win at 3 hours
   with 30 units of room: (1391, 1381) at 9:30 pm, (1773, 1233) at 11:15 pm, and on Tuesday
   (1359, 1563) at 12:15 am, (458, 1316) at 1:15, (1449, 646) at 3:00 and (527, 993) at 4:00.

   Two hours is refused too, though rarely. `?case=6&desk=1625&strict=2` was the only such desk seen.
2. **A stricter office can make the third seal easier to earn.** At `?case=3&desk=8`, press
   (1472, 771) at 4:15 pm, (1054, 1497) at 5:45, (1118, 1024) at 7:15, (1579, 1322) at 8:45 and
   (390, 821) at 10:15. That earns two seals. With `&strict=2`, the same presses earn three, since the
   clerk needs five there, and those count toward the same best.
3. **One stray key loses a desk and its plan.** Pencil six presses and press N. The plan is gone with
   no question, and Back doesn't return to the desk. Choosing the current case in the cabinet clears
   the plan too, even when it lays the very same desk.

One thing is only untidy. For ten seconds, the toast for a refused `strict` covers part of the
"Strictness" button, and it goes on saying "this is the usual office" after another has been chosen.
