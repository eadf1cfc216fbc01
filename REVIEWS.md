# Reviews

## 2027-01-09, after the stricter office (d8180c3)

**No bug was found.**

### What was tried

- **The dealer,** on desks 0 to 299 and 1,000 to 6,999 of every case, at every strictness. Each was
  dealt. No strictness was refused where the clerk's search had a way, or had a lower count than a
  milder one.
- **Advice and the pencil,** on 1,127 random strict desks, through the rules alone. Following the
  advice, and the rings of 3,127 plans that were given room, won every time, with slips as large as
  promised.
- **The built page in Chromium,** for 2,100 random steps against a separate model that read only the
  drawn boxes and printed terms. The steps mixed real and pencil presses, moving and rubbing out,
  pausing, starting over and 67 changes of strictness. The permits, ink, plan and address always
  agreed with the model.
- **Marks** were under the pointer on a moving desk, on a laptop and an emulated phone held either way.
- **Odd addresses,** with a repeated, signed or badly escaped `strict`, the largest and smallest desk
  numbers, and the site in a folder.
- **Doing things twice or at a bad time:** double clicks and taps, keys in the dialog and on the
  timeline, a dialog as the clerk wins, a save that's cut short, and a save from a second tab.

### For the owner to decide

README.md gives each of these rules, so none is counted as a bug.

1. **Case 6 can never be played 3 hours stricter, though it can nearly always be won.** The ticket
   offers 3 hours without exception, but the clerk gives up, since it wants an hour and a half between
   presses. The pencil asks for only an hour. With that, 99 of case 6's first 100 desks have a way
   that passes the pencil's check, 91 of them with 30 units of room. So do all 18 of the first 100
   that are refused in cases 4 and 5.

   At `?case=6&desk=8&strict=3`, the page gives the usual office. Yet these presses win at 3 hours
   with 30 units of room: (1391, 1381) at 9:30 pm, (1773, 1233) at 11:15 pm, and on Tuesday
   (1359, 1563) at 12:15 am, (458, 1316) at 1:15, (1449, 646) at 3:00 and (527, 993) at 4:00.

   Two hours is refused too, though rarely. `?case=6&desk=1625&strict=2` was the only such desk seen.
2. **A stricter office can make the third seal easier to earn.** At `?case=3&desk=8`, press
   (1472, 771) at 4:15 pm, (1054, 1497) at 5:45, (1118, 1024) at 7:15, (1579, 1322) at 8:45 and
   (390, 821) at 10:15. That earns two seals. With `&strict=2`, the same presses earn three, since the
   clerk needs five there, and those count toward the same best.
3. **One stray key loses a desk and its plan.** Pencil six presses and press N. The plan is gone with
   no question, and Back doesn't return to the desk. Choosing the current case in the cabinet clears
   the plan too, even when it lays the very same desk.

One thing is only untidy. For ten seconds, the toast for a refused `strict` covers part of the
"Strictness" button, and it goes on saying "this is the usual office" after another has been chosen.
