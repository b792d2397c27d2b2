# Reviews

Each review describes the commit that it names. Since then, these have been mended: bugs 1, 2 and 4,
the top rate in a week with no overflow, `588.80 - 5%`, and a stray or double tap on Σ. These are now
limits in README.md: bug 3, two mix-ups named as a third, a hint that can't be saved, minutes as
hundredths, and a look ending the notice about a save. The other findings stand.

## 2027-01-08, of bd35555

I played the built page in Chromium for 260 cases, which covered all 34 mix-ups, against a payroll
that I wrote from the manual. Every payslip agreed with it to the cent. So did all twelve workings
in about a third of those cases, both open and closed, and looking never changed a mark or a
follow-up. I also tried double clicks, a held Enter, odd sums, Start over, a cut save, full storage,
Back after another tab had moved on, and a save with 5,180 cases and 200 wrong answers. At 13 widths
from 320 to 1440 px, the payslip is no taller than before the last ticket.

I found no wrong payslip or working, no panic and no slow step. There are three bugs.

### Bugs, worst first

1. **A double click on "Fix it" turns one typo into a mix-up, which can wipe a mastered skill.**
   - Input: a new drill, in a window of 1920 × 1080 or 1920 × 950. Pick Sunday pay, type 220.40 and
     double-click "Fix it" (I tried gaps of 60 to 300 ms). Then send 202.40.
   - Right: one slip, the warning that a second will count, and then no mark and no follow-up, as in
     case 3 of TICKET.md. She typed one amount, and README.md says that after a slip the page warns
     her. Its "even the same amount again" can't fairly mean before she could read that warning.
   - Seen: two wrong answers are saved, and the feedback has no warning and no word of a mix-up.
     The case ends with "Next is a fresh case on “Sunday work”." On a finished drill, one such typo
     took "11 of 11 mastered" to "10 of 11", where a single click left it at 11. At 1440 × 900 and
     smaller, the same double click was one slip.

2. **Paying the allowance on the ground isn't recognized in a week with no shift aloft.**
   - Input: in the opening case, which has four shifts on the ground, send `4 x 14.50` for Aloft
     allowance. Then send 202.40 for Sunday pay.
   - Right: "It looks as if you paid the aloft allowance for shifts on the ground", her method beside
     the manual's, and a follow-up. That is one of the 34, and README.md says that an amount from one
     mix-up is put down to it on any line that isn't a knock-on. The page does say so in a week that
     has a shift aloft.
   - Seen: "No common mix-up gives $58.00. Go over your sums with rule 4." No follow-up is set.

3. **Start over can repeat the answer that she has just seen.** This one does little harm.
   - Input: close a case and start over. Solve the Sunday case, press Next case, and start over again
     without solving the new one.
   - Right: another Sunday pay, since README.md says that starting over doesn't repeat the answer that
     you have just seen.
   - Seen: the same answer in 5 of 19 tries, and once $147.20 three times running.

### For the owner to decide

- **Should Σ ask first on an open case?** One stray tap loses that case's mark, and on a phone the
  button is 28 px wide, at the end of the line that she taps to pick it. Whether a working is a hint
  at all is still the open question in README.md.
- **Should two mix-ups at once ever be named as a third?** That happened for 6 of 911 pairs in 34
  dealt weeks. With one long day, 08:00 to 18:00 less 60 min at $21.60, paying the break and paying
  overtime at the plain rate gives $43.20. That is put down to paying overtime at double time, which
  then gets the follow-up.
- **Should these misreadings be recognized?** Each is close to one of the 34, but gets "No common
  mix-up gives…". In the opening case: Sunday added to Basic pay (487.60), and Sunday at time and a
  half under Overtime (151.80). And 30% of all the taxed pay, in a week with no overflow.
- **Should a hint count if it can't be saved?** With storage full, I opened Sunday pay's working,
  reloaded and typed its total, for "Unaided! Sunday work: 1 mark of 2." The page did say that it
  couldn't save.

### Smaller things

- At 320 px, 9 of 130 payslips scrolled sideways, as 10 did before the last ticket. None did from
  360 px up. On a phone held sideways, a six-shift working's total is below the fold.
- Opening a working also ends the notice about an unreadable save. README.md names only a hint or
  an answer.

## 2027-01-08, a second review, of 2634867

The code is the same as above, so those three bugs stand. I tried the released page in Chromium,
where that review didn't look:

- 160 saves that I made by playing four older builds. Each kept its payslip, case number and count
  of mastered skills, and played on. An old tab that was left open couldn't overwrite a newer save.
  Progress survived a restart of the browser, and two spoiled saves were both kept.
- 476 deals, 14 for each mix-up. Each had the planned fault or none, by my own payroll, and no deal
  took over 20 ms. Four perfect courses each took 22 cases.
- Double clicks or taps on the desk's buttons at eight laptop, tablet and phone sizes, and where the
  feedback, hints and tape land at ten.
- Odd sums on the adding machine, paging the logbook and then starting over, turning a tablet with
  the manual open, dark mode and high contrast.

I found no wrong payslip, lost progress or panic. Bug 1 reaches further than was thought, and there
is one new bug, which does little harm.

### Bugs, worst first

- **More on bug 1: one typo also becomes a mix-up by keyboard, and on a tablet.**
  - Input: in a new drill, pick Sunday pay and type 220.40. Press Enter twice, about 0.1 s apart
    (1366 × 650 or 390 × 660). Or double-tap "Fix it" at 820 × 1100, and then send 202.40.
  - Right: one slip and its warning, as for bug 1.
  - Seen: two wrong answers are saved each time. After the two Enters, the feedback has no warning.
    On the tablet, the case ends with "Next is a fresh case on “Sunday work”."
- **Bug 4: in high contrast, the line that she picks can't be read.**
  - Input: turn on forced colors, as a Windows contrast theme does (I used Chromium's emulation),
    and pick Sunday pay in the opening case.
  - Right: "Sunday pay" and $151.80 stay readable, as the other eleven lines do. It is the amount
    that she is checking, and SPEC.md has her solve the case from what is on screen.
  - Seen: both are white on pale yellow in a light theme, a contrast of about 1.1 to 1, and black on
    dark olive in a dark one, about 2 to 1.

### For the owner to decide

- **Should minutes as hundredths be recognized in the week's total?** It is only recognized shift
  by shift. With shifts of 5 h 30, 7 h 30 and 5 h 30 at $21.60, `18.30 x 21.60` for Basic pay gets
  "No common mix-up gives $395.28". That passes as a slip, with no lesson and no follow-up. Adding
  up first went unrecognized in 16 of 21 dealt weeks. So did subtracting clock times as decimals, as
  in `(15.00 - 8.30 - 1) x 18.40 x 2` for the opening Sunday.
- **What should `588.80 - 5%` come to?** The adding machine says 588.75, with no warning. A desk
  calculator says 559.36, which is the opening case's right Taxable pay. The answer box reads sums in
  the same way.

### Smaller things

- Counting overtime by the week is shown as "Mon to Sat is 39.00 h, past 40 h" when the week is
  under 40 hours (8 of 14 debriefs). Its $0.00 is right.
- On a tablet, a double tap on Σ loses the case's mark and leaves no working open.
- At 360 × 560, the repair of an early line happens above the top of the screen.
- A formula that is copied from a working, such as `5.50 h × $18.40 × 2` or `5% of 538.20`, jams the
  adding machine.
