# Reviews

## 2027-01-08, of fb124bc

I tried the built page in Chromium: Read it again with each verdict, both kinds of reading, new limits and a form left open for a day; double clicks and taps on the guide's links; the phone's chart and the printed sheet; odd names; eleven damaged saves; full storage; two tabs; a clock that leaps; and the build from before Read it again. I also compared some 3,400 random steps with a separate model of the logbook, the hours and the verdicts. No verdict was wrong, and nothing that I saw broke a claim.

### Bugs

1. **If she makes room from a second tab, the first never saves again, and its readings are lost.**
   - Input: have a watch called Old on the bench, and time a new one dial up at +1. Fill the browser's storage (I used another key), and time dial down at +2, which can't be saved. In a second tab, remove Old. Free the rest of the storage too, and leave that tab. Back in the first, time +3, +4 and +5, and reload.
   - Right: there's room again, so the round is saved, as it is when she removes Old from the first tab. README.md lets two tabs lose a change only if they save within a few milliseconds.
   - Seen: the first tab shows "It passes!", but every save still fails. Its first screen still lists Old, and removing Old there doesn't help. The browser asks before the reload, but nothing on the page will save her work. Afterward it's "1 of 5 timed", and four readings are gone.
2. **A clock that leaps while the first screen is showing cuts a countdown short.**
   - Input: with 30 s to settle, lay the watch down and choose All watches. Set the clock forward by a minute, and open the watch again.
   - Right: the countdown starts over, as README.md says it does after a leap "while the page is showing". Its limit is only for a page that's hidden or closed.
   - Seen: the form for the reading is open, about 2 s after the laying down.
3. **Damage to the name of the saved defaults changes her limits without a notice.**
   - Input: make Fine, with the check on, the defaults. Change `"defaults"` to `"defaultz"` in the save, reload, and choose Time a watch.
   - Right: the notice shows and offers the text, as it does for damage inside the defaults. README.md says that "your limits never change without a notice".
   - Seen: there's no notice. The form has −5.0 to +10.0, 220° and 30 s, with the check off.
4. **The tile of the position that's being read again, or corrected, does nothing.**
   - Input: time dial up, choose Read it again or Fix a typo, and click the dial up tile, whose label is "Time dial up again".
   - Right: the form closes, and the guide says to lay it dial up. README.md says that "picking a tile closes either form".
   - Seen: the form stays open, and nothing changes.

### For the owner to decide

- **Should a watch that an older page set aside come back?** Open Read it again, roll the page back, and add a watch. The first watch is then off the bench even on the newer page, with all its rounds, and can only be downloaded as text. An older tab that's merely left open does less harm: the watch stays, but the first screen gets a notice of damage.
- **Should the notice of a failed save come back?** Once she has dismissed it, later readings go unsaved with no notice.
- **Should the sheet give an earlier round's minimum amplitude?** A round that passed at 200°, under a minimum of 180°, prints as "Passed" below a heading that says "at least 240°". The logbook gives a different settling time or check, and the chart a different band, but nothing gives this.
- **Should a leap of the clock count as settling, before Read it again?** Plot a reading, raise the settling time to 600 s, and set the clock forward by ten minutes. A second reading is accepted at once, and counts. README.md gives this limit.
- Two tabs that saved in the same millisecond lost one of their two adjustments, in each of eight tries. README.md gives this limit too, and one person is unlikely to meet it.

## 2027-01-08, again, of 535bde7

The code hasn't changed since the review above, so I didn't try its bugs again. On the built page in Chromium, I tried a killed browser, a frozen tab, Back and blocked storage; the page in a folder, and as index.html; 25 odd readings; some 2,800 saves with one character damaged, others with wild years and ids, and four of up to 4.9 MB that were cut short; double taps that land on a dialog's yes or on a winding; the keyboard alone; the chime under the browser's rule on autoplay; a clock that's set back, and a change to summer time; 1,000 rounds; a practice watch from start to pass; screens from 320 pixels wide; and PDFs of several pages, on A4 and A5. No verdict was wrong for the readings in its logbook, and nothing that I saw broke a claim. Both bugs need an unusual setup.

### Bugs

1. **In a tab that was frozen, Fix a typo can put a replaced reading's numbers over the newest.**
   - Input: time dial up at +1 and 270°, and choose Fix a typo. Go to another page in that tab, or have the browser freeze it (I tried both). In a second tab, choose Read it again, plot +12 at 280°, and choose Fix a typo. Return to the first tab, by Back if you left it, and choose Plot it without typing anything.
   - Right: the form has +12.0 and 280°, as it does if the first tab is merely hidden, so nothing changes. It corrects only the newest reading, and README.md says that replaced ones "never count again".
   - Seen: the first tab's logbook has caught up, but its form still has +1.0 and 270°. Plot it is accepted with no warning. The logbook then has +1.0 270° as replaced, and +1.0 270° as the reading. The +12.0, which was outside the band, is gone without a trace.
2. **If the page's address ends in index.html, going to make room loses the readings that couldn't be saved.**
   - Input: open the page as `/index.html`, and time a new watch dial up at +1. Fill the browser's storage (I used another key), and time +2 and +3, which can't be saved. Choose All watches, to remove an old one.
   - Right: the first screen shows, and it's still "3 of 5 timed", as happens when the page was opened as `/`. README.md has the browser ask only "before the tab is closed or reloaded", and she asked for neither.
   - Seen: the browser asks whether to leave the page. If she does, it's "1 of 5 timed". The browser's Back button keeps her work, if she came from the first screen, but nothing tells her so.

### For the owner to decide

- **Should the page say when a countdown won't chime?** README.md says to "wait for the chime". None comes if she's on the first screen as the countdown ends, and the watch's row there says only "Unfinished". Nor does one come after a reload or in a reopened tab, if she hasn't touched the page since: the browser holds the sound back, though the bell shows as on.
- **Should Read it again survive a clock that's set back?** Plot a reading 31 s after laying down, set the clock back by 10 s, and choose Read it again. There's a countdown, though the watch has settled. Set it back by a minute, and the button starts a whole countdown, with no "Never mind", and Fix a typo is gone for that reading. README.md gives this rule for a countdown, but promises Read it again without one.
- **Should a printed page be allowed to end inside a round?** With 15 rounds on A4, the break fell through round 7's dots, and left one on the next page. That page's part of the chart has no axis. The logbook printed whole.
