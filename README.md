# Regulating a Watch

This page is a bench guide for a repairer who is regulating a serviced watch. It walks you through timing the watch in each position, and plots each rate from your timing machine against your target band. Then it tells you that the watch passes, how far to slide its rates with the regulator, or that you should inspect the movement.

It's one web page with no server, written in Stet, and it keeps your watches in this browser only.

## Starting it

Run `stet run --watch` in this folder, and open the address that it prints. It needs Node 22.15 or later. To put the page on a host, run `stet release`, which writes the site to site/dist.

## Regulating a watch

You can follow this example without a watch, in about six minutes.

1. Choose **Time a watch**, type Seamaster as its name, and choose **Put it on the bench**. It has the everyday limits, which are a band of −5.0 to +10.0 s/day, an amplitude of at least 220°, five positions and 30 s to settle.
2. Wind the watch, and choose **It’s fully wound**.
3. Lay it dial up, as the drawing shows, and choose **It’s in place**. When the countdown ends with a chime, type 24 as the rate and 270 as the amplitude, and choose **Plot it**.
4. Time the other four positions in the same way, with rates of 22, 16, 18 and 20, all at 270°. The page says "Slow it by 17.5 s/day".
5. Move the regulator, and choose **Record the nudge** and then **Start round 2**. The first round's dots turn pale.
6. Wind it and time it as before, with rates of 6, 4, −2, 0 and 2, all at 270°. The page says "It passes!", and **Print its timing sheet** prints the chart and the logbook.

The first screen also has three practice watches, which settle in three seconds and come with their own timing machine.

## The rules

A **round** is all the readings between one adjustment and the next. There are two **kinds** of reading. A full-wind reading is taken soon after winding, and a next-day reading is taken a day later, if you switch on the **next-day check**.

### What must always hold

1. A reading is accepted only once the watch has settled, and within its kind's hours since the last winding.
2. A watch passes only on one complete round within your limits, and with the check on, that goes for both kinds of reading. Every reading that it's judged on waited at least the settling time that its sheet shows.
3. No plotted reading leaves the logbook unless you remove the watch. None changes its time or its kind, or replaces one of the other kind.
4. Only Fix a typo changes a reading's numbers, and it changes only the reading that its form was showing.
5. Read it again leaves every other position's readings, and every earlier round, as they were.
6. While any screen of the page is showing, a leap of the clock never shortens a countdown that's running.
7. While its tab stays open, a reading that couldn't be saved is never dropped without telling you.
8. A saved watch that's sound is never hidden or lost because another is damaged, so long as the save can be split into watches.

### Winding and hours

- Each round begins with a winding. Winding again restarts the hours, and keeps every reading.
- A full-wind reading is laid down and plotted within 2 hours, check or no check. Readings from before there was a check are all full-wind.
- A next-day reading is laid down and plotted from 24 to 28 hours, while the check is on and the full-wind readings pass by themselves.
- A countdown begins only if it can finish within those hours, and a countdown or form ends once its reading couldn't be accepted. If you pick or need a position that can't be timed now, the guide says to wind.

### Readings

- Click a position's tile to time it out of turn, or again, as often as you like. The tile of the position that you're timing, or whose form is open, does nothing.
- Only a position's newest reading of each kind is judged or drawn. The logbook keeps the others, oldest first, struck through and marked only "replaced". They never count again.
- A reading's wait runs from laying the watch down to first plotting it. It's **short** while that's less than its round's settling time. It then stays on its tile and in the logbook, marked "needs to settle longer", with no dot and no part in any verdict or advice. Its position is still to be timed, even if you've dropped it. It counts again if you lower the settling time enough.
- **Bumped it?** starts a whole countdown. If it's too late for one, the guide says to wind, and then comes back to that position.

### Fix a typo and Read it again

Both are offered for the latest reading, whatever the verdict, until you lay the watch down, wind it or adjust it. A bump ends both, even when it's too late for a new countdown. Picking another position's tile closes either form, and takes neither offer away. For a next-day reading, both need the check to be on.

- **Fix a typo** changes only the rate and the amplitude, with no new wait and no trace, and works at any hour. It isn't offered for a short reading, and closes if new limits make its reading short.
- If another tab changes the reading that you're fixing, the form starts again with the new numbers. If you plot before it has, that's refused, and the page says why.
- **Read it again** is for numbers that go on creeping. It opens an empty form at once, with no countdown or chime, and "Never mind" closes that and changes nothing. It's offered for short readings and practice watches too, and while you're fixing a typo. The offer and the form outlast a reload.
- What you plot there is a new reading of the same kind, with its own time, and it replaces the last one, as often as you like. It's offered only while that kind could be accepted. Its wait runs from the laying down. If you've raised the settling time beyond that, what's left is counted down first, and ends with the chime.

### Verdicts and adjustments

- A value on the edge of a limit, or of its hours, is within it. One minimum amplitude serves for every position.
- You're sent to **inspect** the movement as soon as the rates are further apart than the band is wide, or an amplitude is below your minimum. You can still time the rest, and the guide says so.
- Otherwise, a complete round **passes** if every rate is in the band. If one isn't, you're shown the **slide** that centers the rates in the band, and the range of slides that fit.
- An adjustment starts a fresh round. It can be recorded at any time, even against advice, since an unrecorded nudge would mix two rounds. It can't be undone.

### The next-day check

- It begins switched off, and practice watches don't offer it. It has its own minimum amplitude (190° at first, 1 to 360) and a greatest drift (10.0 s/day at first, 0.0 to 999.9), which have to make sense even while it's off. All three settings can become defaults, and the suggested limits leave them alone.
- A position's **drift** is its next-day rate minus its newest full-wind rate, where both count. Too much either way, or a next-day amplitude below its minimum, means inspect at once, even if the full-wind readings have stopped passing. The band, the cluster and the slide go by full-wind rates alone.
- A pass waits until the next-day readings are complete. Meanwhile the watch is **Running down** before 24 hours, **Check due** until 28, and **Check missed** after that. While it's running down or due, recording a winding takes a yes. A round that ends in any of the three is "Unfinished".
- With the check off, next-day readings are neither judged nor drawn. The logbook marks each position's newest only "not judged", even if it's short.

### Changing a watch's limits

- New limits apply at once to the current round and its countdown. Earlier rounds go by their own.
- A position that you drop keeps its readings, but needs no next-day one unless it already has one. If it has no reading in this round, its countdown ends.
- Saving changes only what you changed in the form, so another tab's changes stand. The band counts as one setting, and so do the positions.

### The chart, the logbook and the sheet

- A next-day rate is drawn as a diamond in its position's color. The logbook gives those readings their own line, with their drifts. On a phone, each position's numbers are then set apart from the next position's.
- An adjustment's line in the chart gives its date and time.
- The logbook gives an earlier round's settling time and its check, or says that it had none, where those aren't the heading's.
- The printed sheet has the chart and the logbook for every round, and has rings only for the advised slide.

### The clock

- Countdowns and hours go by the device's clock, so that they outlast a reload or a locked phone.
- A countdown starts over if the clock leaps forward by over half a second while the page is showing, or goes back to before it began. If that leaves it outside its hours, it ends. A watch that had settled before a leap forward stays settled.
- If the clock is set back to before the last winding, the watch has to be wound before it's timed.

### Saving

- What you type isn't kept across a reload until it's been saved or plotted. A click beside a form doesn't close it.
- If a save fails, the page says so, and the browser asks before the tab is closed or reloaded. You can move between the page's screens with no question, at whichever address and in whichever folder you opened it. The tab keeps your work, and saves all of it once there's room, by your next change at the latest.
- What other tabs have saved meanwhile stands, including their defaults. If one changed or removed a watch that has unsaved work, this tab goes on with its own version as a new watch, with "(copy)" after its name. It says so until you dismiss the message. If one worked on a watch whose removal wasn't saved, the watch stays.
- If both tabs added a watch, the unsaved one gets a new address. A yes does nothing if a watch got a new address while the question was open, and the page says so.

### A damaged save

- Saved watches are checked as they load. One is set aside, with no guess at a repair, if it has a number out of range, a field that the page doesn't know, a reading from before its countdown ended, or a round that was timed unwound. A save that can't be split into watches is set aside whole.
- Damaged defaults are set aside too, and go back to the everyday ones. So that they never change without a notice, any part of the save whose name the page doesn't know is also set aside.
- The first screen then says so, and offers to download the text, or to discard it after a yes. Until then, the notice and the text outlast saves, reloads and further damage, since the text is kept twice if there's room.
- If saved watches' ids clash, all of them stay on the bench, and get new addresses.

## Known limits

- Stet's pages are experimental, and this one has only been tried in Chromium.
- The advised slide assumes that the regulator moves every position equally. A real one does so only roughly, which is why the next round decides.
- A countdown chimes only on its own watch's screen. After a reload, the browser may hold the chime back until the first click.
- A clock that leaps forward while the page is hidden or closed shortens a countdown. So does a leap between a reading and Read it again, if you've raised the settling time.
- A clock that's set back can put a countdown before Read it again.
- The sheet doesn't give an earlier round's minimum amplitude.
- In print, a long chart may break inside a round, and its second page has no axis.
- A dismissed notice of a failed save doesn't come back while saves go on failing.
- If two tabs save within a few milliseconds of each other, one change can be lost.
- Once an unsaved watch has a new address, Back can lead to the other tab's watch.
- If what's set aside fills the browser's storage, saves fail until you discard it.
- A saved reading's hours aren't checked again as it loads, since only the last winding is kept.
- An older version of the page, after a rollback or in a tab that was left open, may set aside a watch that uses the next-day check or has a Read it again form open. You can download its text, but the newer page doesn't put it back on the bench.
- Damaged text that an older version saved over isn't offered. A reading that an older version corrected has the time of that correction, so its wait can look longer than it was.

## How it's checked

`stet prove` proves the claims. `stet test --scripts` runs the tests, some of which need `chromium` on the PATH.

### What is proved

These are proved of the rules in site/src/rules, for every input.

- **Timing.** A countdown begins, and a reading, a correction or Read it again is accepted, exactly when the rules above allow it. A refusal changes nothing, and reaches the page. Nothing is timed before the round's winding, and no countdown is backdated. Only winding sets the time of the last winding, and only an adjustment clears it.
- **Keeping readings.** Nothing that you do to a watch loses a reading, changes its time or its kind, or changes an earlier round or another watch. Only an adjustment ends a round, and the next one starts empty, with no countdown. A new reading puts the last one, unchanged, at the end of the replaced ones, and touches no other. Only a correction changes a reading's numbers, and only for a reading that counts and that its form names. Opening or closing Read it again changes no reading, and neither form, nor new limits, counts as moving the watch.
- **The guide.** It says to wind if the round has had no winding, and to wait or read exactly when there's a countdown or a form. It asks only for a position of the round whose countdown can begin. Unless you pick a position, it never sends you to one that already counts, or tells you to wind a watch that could be timed or is running down.
- **Verdicts.** Which readings count, and when a watch passes, needs inspecting, or is running down, due or missed, are exactly as above. A cluster is never called too wide when some slide would have fitted. A slide is advised only once the full-wind readings are complete. It centers them to within a tenth of a second, and its range is exactly the slides that fit. It's slower only if a dot is too fast, and faster only if one is too slow.
- **Limits.** They're accepted exactly when they make sense, and become the watch's as they were read from the form, unless another tab has changed them meanwhile. They end a countdown or close a form exactly when they no longer allow its reading. Nothing else changes a watch's name or limits, and only setting the defaults changes those.
- **A damaged save.** The rescue puts each watch that can be read on the bench, with its name and its rounds, and sets aside the text of every other, or the whole save if that can't be split.
- **Unsaved work.** When it's joined to other tabs' work, each watch that this tab added or changed keeps all its rounds, and each that they added or changed is as they left it. A removed watch comes back only if the other side worked on it.

The claims in site/src/app.stet prove these of every button and timer, including any that's added later.

- Nothing saves but the nine functions that are listed there, and only a new watch starts with an empty logbook.
- The time of a winding, a laying down, a reading or an adjustment is one that the clock gave, and a reading's numbers are those that were read from text.
- It takes a yes to remove a watch, to start a practice watch over, to discard what was set aside, or to wind a watch that's running down or due. An adjustment or new limits can still end that wait.

### What is only tested

Stet's tests cover the example above, and these:

- They check what each button does and when it shows, how typed numbers are read, and that a form names the reading that it shows.
- They read back the words, the chart and the logbook, and which way the watch, the lever and its arrow point. They also work through the practice watches.
- They save, reload and work in two tabs, with room and without. That includes how two tabs' limits combine, when unsaved work is joined and to which save, and the message about a copy.
- They damage saves, defaults and names, and check that the notice and its text last.

The scripts in site/test drive the built page in Chromium.

- `any_address.mjs` checks that no link between screens loads the page afresh, at index.html or in a folder.
- `changing_clock.mjs` and `leap_elsewhere.mjs` check that changing the clock doesn't cut a countdown short, whichever screen is showing.
- `day_passes.mjs` checks that a bench of nearly 5 MB falls due and is missed as the clock moves on.
- `large_save.mjs` checks that a damaged save of that size is rescued.
- `two_tabs.mjs` checks that a correction catches up after Back, and that a second tab can make room for the first on as large a bench.
- `pale_dots.mjs` checks that each position has its own color for both kinds of reading, and that earlier dots are pale, in light, dark and print.
- `sound_and_motion.mjs` checks that the lever moves the advised way, and that the chime's tones start only as a countdown ends on its own watch's screen. Nothing checks that they can be heard.

### Where the proofs stop

- The proofs are about the bench while the page holds it. **Saving it and loading it again are only tested.** That covers what those nine functions do, whether the browser keeps the result, whether a sound save comes back whole or a damaged one reaches the rescue, which texts can be split or read, and the spare copy.
- No claim says that a button asks for the right thing on the right watch, or that a yes was the answer to the right question. None says that the screen shows what the rules gave it, or that it keeps up with the clock.
- No claim says that the device's clock is right. That only Fix a typo changes a reading assumes that the clock never gives the very same instant for laying the watch in one position twice.
- The claims on buttons and timers rest on Stet's experimental model of a page.
- A claim says nothing about a step that crashes. Only choosing the next step and numbering the loaded watches are proved never to crash.

## The code

The program is in site/src, where tests sit beside the code that they're about.

- rules/ has the rules, with no state or views. A new thing to do to a watch is a case of `Deed`, in `watch.stet` there.
- `bench.stet` has each change that a screen can make. `saving.stet` saves it, or holds it and joins it to other tabs' work later. `moves.stet` follows a watch that a join has given a new id, and `spare.stet` keeps the second copy of what's set aside.
- `countdowns.stet` runs the countdowns, and looks out for changes of the clock.
- views/ draws the page. The page tests share their steps in `views/steps.tests`, and the scripts share theirs in site/test/support.

The page uses Stet's look, icons, dialogs, toasts, tooltips, relative times and data table. It leaves out the two-thumb slider, because a band's edges are typed to a tenth of a second; tabs, because the position tiles are actions and not panels; shortcuts, because the focus follows the timing steps, so Enter does each; and undo, because undoing an adjustment would bring stale readings back.
