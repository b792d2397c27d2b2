# Reviews

## 2027-01-08, of bd35555

I played the built page in Chromium for 260 cases, which covered all 34 mix-ups, against a payroll
that I wrote from the manual. Every payslip agreed with it to the cent. So did all twelve workings
in about a third of those cases, both open and closed, and looking never changed a mark or a
follow-up. I also tried double clicks, a held Enter, odd sums, Start over, a cut save, full storage,
Back after another tab had moved on, and a save with 5,180 cases and 200 wrong answers. At 13 widths
from 320 to 1440 px, the payslip is no taller than before the last ticket.

I found no wrong payslip or working, no panic and no slow step. There are three bugs.

### Bugs, worst first

1. **A double click on "Fix it" turns one typo into a mix-up, which can wipe a mastered skill.**
   - Input: a new drill, in a window of 1920 × 1080 or 1920 × 950. Pick Sunday pay, type 220.40 and
     double-click "Fix it" (I tried gaps of 60 to 300 ms). Then send 202.40.
   - Right: one slip, the warning that a second will count, and then no mark and no follow-up, as in
     case 3 of TICKET.md. She typed one amount, and README.md says that after a slip the page warns
     her. Its "even the same amount again" can't fairly mean before she could read that warning.
   - Seen: two wrong answers are saved, and the feedback has no warning and no word of a mix-up.
     The case ends with "Next is a fresh case on “Sunday work”." On a finished drill, one such typo
     took "11 of 11 mastered" to "10 of 11", where a single click left it at 11. At 1440 × 900 and
     smaller, the same double click was one slip.

2. **Paying the allowance on the ground isn't recognized in a week with no shift aloft.**
   - Input: in the opening case, which has four shifts on the ground, send `4 x 14.50` for Aloft
     allowance. Then send 202.40 for Sunday pay.
   - Right: "It looks as if you paid the aloft allowance for shifts on the ground", her method beside
     the manual's, and a follow-up. That is one of the 34, and README.md says that an amount from one
     mix-up is put down to it on any line that isn't a knock-on. The page does say so in a week that
     has a shift aloft.
   - Seen: "No common mix-up gives $58.00. Go over your sums with rule 4." No follow-up is set.

3. **Start over can repeat the answer that she has just seen.** This one does little harm.
   - Input: close a case and start over. Solve the Sunday case, press Next case, and start over again
     without solving the new one.
   - Right: another Sunday pay, since README.md says that starting over doesn't repeat the answer that
     you have just seen.
   - Seen: the same answer in 5 of 19 tries, and once $147.20 three times running.

### For the owner to decide

- **Should Σ ask first on an open case?** One stray tap loses that case's mark, and on a phone the
  button is 28 px wide, at the end of the line that she taps to pick it. Whether a working is a hint
  at all is still the open question in README.md.
- **Should two mix-ups at once ever be named as a third?** That happened for 6 of 911 pairs in 34
  dealt weeks. With one long day, 08:00 to 18:00 less 60 min at $21.60, paying the break and paying
  overtime at the plain rate gives $43.20. That is put down to paying overtime at double time, which
  then gets the follow-up.
- **Should these misreadings be recognized?** Each is close to one of the 34, but gets "No common
  mix-up gives…". In the opening case: Sunday added to Basic pay (487.60), and Sunday at time and a
  half under Overtime (151.80). And 30% of all the taxed pay, in a week with no overflow.
- **Should a hint count if it can't be saved?** With storage full, I opened Sunday pay's working,
  reloaded and typed its total, for "Unaided! Sunday work: 1 mark of 2." The page did say that it
  couldn't save.

### Smaller things

- At 320 px, 9 of 130 payslips scrolled sideways, as 10 did before the last ticket. None did from
  360 px up. On a phone held sideways, a six-shift working's total is below the fold.
- Opening a working also ends the notice about an unreadable save. README.md names only a hint or
  an answer.
