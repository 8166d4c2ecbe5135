# Reviews

Nothing below is still open. The bug has been fixed, and README.md has the owner's decision on each
question.

## 2027-01-08, of e2c45eb

One bug, which needs full storage and two tabs. None was found in the rulings or the findings.

### What was tried

All of it was on the released page, in Chromium.

- 50 random hearings, with and without cross-examination: about 7,000 moves, 800 of them
  reinstatements. A model written for this review checked the claims, the judge's latest word on
  each exhibit, the Reinstate buttons and that no line was reworded. Strikes were compared with
  their warnings and with the debrief's supposing. Each hearing was then won by following the hints,
  and came back the same after a reload.
- Two witnesses to recall at once, a reinstated reading from notes, and a question of Mr. Pruitt's
  that comes before the answer it concerns.
- Double clicks at seven window sizes, a held Enter, striking and reinstating by keyboard, a phone
  in dark mode, 60 points lost, and the downloaded transcript.
- Saves that are cut short or malformed, storage that's blocked or full, and saves and open tabs
  from two earlier builds.
- A hearing of 1,186 lines, with 224 answers struck and reinstated. It opens in about a second, and
  a move takes 0.2 s.

### Bug

**1. After one failed save, a tab can miss another tab's moves, stop saving, and erase those moves.**

1. Admit the letter (18 lines) in tab A, and open the page in tab B too.
2. Fill the site's local storage with other keys. In A, call Mr. Osei, and dismiss "Your changes
   couldn't be saved on this device." Remove those keys, so that there's room again.
3. In B, call Mr. Dudek. That is saved as line 19.
4. In A, strike line 14 and reinstate it.

*The right answer:* A calls off the strike and says that the record changed in another tab. README.md
says that "a move, or starting over, is called off if another tab has changed the record since you
saw it."

*What it did:* A made both moves and showed 24 lines, with Mr. Osei at line 19. It saved none of
them, though there was room, and gave no further notice. A reload left B's 19 lines. With Start over
in place of the reload, A erased the saved hearing, whose line 19 it had never shown. Without step
3, A saves all 24 lines.

### For the owner to decide

README.md names each of these. Each was tried, and could trouble a learner.

- **Should reinstating a reading from notes come with a warning?** Have Mr. Osei say twice when the
  photograph was taken, strike the reading (line 14), and admit it. Strike line 18 and reinstate
  line 14. The judge says "Line 14 stands" and restores the exhibit, and the tally is 1 of 5. Rest,
  and it's 0 of 5. Decision 5 accepts this for readings, but is older than reinstating.
- **Should a concession count as explained when the explanation doesn't count?** With
  cross-examination, admit the letter, let the first question go, stop the other two, have her
  explain, strike line 9 and rest. The debrief says both "Its explanation on redirect: not
  established" and that you "left no concession unexplained".
- **Is a recall the right price for reinstating?** The ticket says that the witness needn't be on
  the stand. But if a question on that answer was stopped as beyond the direct, you can't rest until
  you recall and pass them. That works as README.md says, and the page says whom to recall.
- **Should a tab that's running the page from before reinstating say to reload?** Once another tab
  reinstates, it says "Your saved hearing can't be read. Beginning will replace it." Begin doesn't
  replace it, and a reload brings the hearing back. But what's played in the old tab meanwhile is
  lost, with only the notice that changes couldn't be saved.

## 2027-01-08, a second review, of fa3cd41

No new bug was found. The code is the same as in the review above, so its bug is still open.

### What was tried

All of it was on the released page, in Chromium, and was chosen for what that review left out.

- 36 random hearings, 29 with cross-examination: about 5,900 steps, steered so that they reached 32
  recalls. A new model checked each ruling's verdict, rule and line, the facts that it named as lost
  or missing, the checklist, and the flags on answers that don't count. In the debrief it checked
  the supporting lines, supposing, and the tables of points lost and of lapses. Each hearing was
  then won by doing just what the hints' words said. The model took the questions and the kinds of
  answer from the case's tables, which were read against their English and the printed rules.
- Double clicks and double taps, at six window sizes, on Begin, Rest, Reopen, Ask, Pass, the steps
  with an exhibit and the dialogs' buttons. None pressed a button that took the first one's place.
- Seven screens and dialogs at eleven sizes, from 320 by 256 to 2560 by 1300, including phones on
  their sides. Every button could be reached, and nothing scrolled sideways.
- Cross-examination and the debrief by keyboard, Escape in each dialog, and forced colors.
- Two tabs with working storage: a move or Start over while the other has a dialog open, moves in
  both at once, a frozen tab, and one brought back by the Back button. Also storage that's cleared
  during a hearing, and a malformed saved subject or hints switch.
- Five questions asked 60 more times each, and one answer struck and reinstated 200 times. Both
  hearings open in under a second.

### For the owner to decide

- **Should striking a shaken answer be called harmless?** With cross-examination, admit the letter,
  pass the witness and let all three questions go. Press Strike at line 15, the only answer on how
  it was delivered. The warning and the judge both say "No required fact depends on it." Have her
  explain the delivery, and the tally stays at 0 of 5, where without the strike it's 2 of 5.
  README.md says that a warning holds only for that moment, and Reinstate mends it.
- **Should a double click on "Offer it" make two offers?** Offer the letter that way before its
  foundation is complete. The offer and the objection go on the record twice, and the debrief lists
  two points lost. Strike, Reinstate and the objections all ignore a second click.
