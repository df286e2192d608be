# Regulating a Watch

A bench guide that times a serviced watch in each position, and shows whether moving the regulator can bring it within target. It's one web page with no server, written in Stet. Stet's pages are experimental, and this one has only been tried in Chromium.

## Using it

1. Choose **Time a watch**, and set its target band, minimum amplitude, settling time and positions. Or try one of the three practice watches, which settle in three seconds.
2. Wind it, lay it as the drawing shows, and wait for the chime. Type the rate and amplitude from your timing machine. If they go on creeping, choose **Read it again**. Click a position's tile to time it again, or out of turn, unless it's the one that you're timing.
3. The round ends in one of three ways: it **passes**, you're shown how far to **slide** the dots with the regulator, or you're sent to **inspect** the movement.
4. If the **next-day check** is switched on in its limits, a pass waits until you've let it run for 24 hours and timed it again.
5. Record whatever you do to the watch. That starts a fresh round, and the earlier dots turn pale.

Watches are kept in this browser only. If a save fails, the page says so, and the browser asks before the tab is closed or reloaded. The logbook has every round's numbers, and prints with the chart.

    stet run --watch      # serves the page, and needs Node 22.15 or later
    stet test --scripts   # runs the tests, some of which need `chromium` on the PATH
    stet prove            # proves the claims
    stet release          # writes the site to site/dist

## The rules

Eleven things must always hold.

- A round passes only if every reading that it's judged on waited at least the settling time that its sheet shows.
- No plotted reading leaves the logbook or changes its time, unless you remove the watch. Only Fix a typo changes its numbers.
- A saved watch that's sound is never hidden or lost because another is damaged, so long as the save can be split into watches.
- With the check on, a watch passes only on one round whose full-wind and next-day readings are both complete and within your limits.
- A reading is accepted only once settled, and within its kind's hours since the last winding.
- A reading never changes its kind, or replaces one of the other kind.
- Reading it again never changes the numbers or the time of a reading that's already plotted.
- Reading it again leaves every other position's readings, and every earlier round, as they were.
- While its tab stays open, a reading that couldn't be saved is never dropped without telling you.
- Fix a typo changes only the reading that its form was showing.
- While any screen of the page is showing, a leap of the clock never shortens a countdown that's running.

### Two kinds of reading

Hours run from the last winding, by the device's clock, and edges are within. Winding restarts them, and keeps every reading.

- A **full-wind** reading is laid down and plotted within 2 hours, check or no check. Readings from before there was a check are all full-wind.
- A **next-day** reading is laid down and plotted from 24 to 28 hours, while the check is on and the full-wind readings would pass by themselves.
- No other reading is accepted, and a countdown or form ends once its reading couldn't be. If you pick a position that can't be timed, or need a full-wind reading after 2 hours, the guide says to wind.

### Readings

Both kinds belong to one round, and these rules hold for each kind separately.

- A reading's wait runs from laying the watch down to first plotting it. It's **short** while that's less than its round's settling time. It then stays on its tile and in the logbook, marked "needs to settle longer", with no dot and no part in any verdict or advice. Its position is still to be timed, even if you've dropped it. Lower the settling time enough, and it counts again. Earlier rounds go by their own limits, and the logbook gives a round's settling time where that isn't the heading's.
- **Fix a typo** changes only the rate and the amplitude, and leaves no trace. It works at any hour. It isn't offered for a short reading, and never makes one count. If another tab changes that reading, the form starts again with the new numbers. If you plot before it has, that's refused, and the page says why.
- Dropping a position that has no reading in this round ends its countdown.
- You may time a position again as often as you like, and only the newest reading is judged or drawn. The logbook keeps the others, short or not, on screen and in print: oldest first, struck through and marked "replaced". They never count again.

### Reading it again

- **Read it again** is offered from when you plot a reading until you lay the watch down, wind it or adjust it, whatever the verdict, and for practice watches too. It opens an empty form for that position at once, with no countdown or chime. The offer and the form both outlast a reload.
- What you plot is a new reading of the same kind, with its own time. Its wait runs from the laying down. It replaces the last one just as timing the position again does, as often as you like, and Fix a typo then changes only the newest.
- "Never mind" closes the form and changes nothing. "Bumped it?" starts a whole countdown.
- It's a new reading, so the rules above come first. It isn't offered outside its kind's hours, nor for a next-day reading while the check is off or the full-wind readings don't pass. If you've raised the settling time beyond how long the watch has lain, what's left of that time is counted down first, and ends with the chime.

### The next-day check

- It has a switch, its own minimum amplitude (190° at first, 1 to 360) and a greatest drift (10.0 s/day at first, 0.0 to 999.9). It begins switched off. The three can become defaults, and the suggested limits leave them alone. Practice watches don't offer it.
- A position's **drift** is its next-day rate minus its full-wind rate, where both count. Too much either way, or a next-day amplitude below its minimum, means inspect at once. The band, cluster and slide go by full-wind rates alone.
- A pass waits until the next-day readings are complete. Meanwhile the watch is **Running down** before 24 hours, **Check due** until 28, and **Check missed** after that. While it's running down or due, recording a winding takes a yes. A round that ends in any of the three is "Unfinished".
- With the check off, next-day readings are neither judged nor drawn, and stay in the logbook marked "not judged".
- A next-day rate is drawn as a diamond in its position's color. The logbook gives those readings their own line, with their drifts.

### The chart

- An adjustment's line gives its date and time.
- On a phone, once there are next-day readings, each position's numbers are set apart from the next position's.

### A save that fails

- The tab keeps your work, and saves all of it once there's room, by your next change at the latest. What other tabs have saved meanwhile stands.
- Moving between the page's screens keeps that work, with no question, at whichever address and in whichever folder you opened it.
- **If another tab changed or removed a watch that has unsaved work, that stands too, and this tab's version is kept as a new watch**, with "(copy)" after its name. The tab goes on with the copy, and says so until you dismiss the message.
- If another tab set the defaults too, its defaults stand. If it worked on a watch whose removal wasn't saved, the watch stays.
- If both tabs added a watch, the unsaved one gets a new address. A yes does nothing if a watch got a new address while the question was open, and the page says so.

### A damaged save

- A saved watch that can't be read is set aside, with no guess at a repair, and the others work as usual. A save that can't be split into watches is set aside whole. Damaged defaults go back to the everyday ones. Any part of the save whose name the page doesn't know is set aside too, since it may be the defaults. Damaged text that an older page saved over isn't offered.
- The first screen then says so, and offers to download the text, or to discard it after a yes. Until then, the notice and the text outlast saves, reloads and further damage.

### Limits

- A countdown goes on running while the page is hidden or closed, so a clock that leaps forward just then shortens it. So does a leap between a reading and Read it again, if you've raised the settling time.
- If two tabs save within a few milliseconds of each other, one change can be lost.
- An older version of the page, after a rollback or in a tab that was left open, may set aside a watch that uses something newer. That's the next-day check, or a Read it again form that was opened and neither plotted nor closed. Its text can be downloaded, but the newer page doesn't put it back on the bench.
- The sheet doesn't give an earlier round's minimum amplitude.
- A dismissed notice of a failed save doesn't come back while saves go on failing.
- A countdown chimes only on its own watch's screen. After a reload, the browser may hold the chime back until the first click.
- A clock that's set back can put a countdown before Read it again.
- In print, a long chart may break inside a round, and its second page has no axis.
- Once an unsaved watch has a new address, Back can lead to the other tab's watch.

## How the rules are checked

These are **proved**, in site/src/rules. "Where the proofs stop", below, has the gaps that they share.

### Timing

- Nothing is timed in a round until the watch has been wound for it. Only winding sets the time of the last winding, and only an adjustment clears it.
- A countdown can begin exactly when it would both begin and end within one kind's hours, and it's for that kind. For a next-day one, the check must also be on, and the full-wind readings must pass by themselves. Laying the watch down again starts the countdown over.
- A new reading is accepted exactly when it's for the current countdown, that countdown has run out, and its kind's hours haven't. A correction is accepted at any hour, so long as its reading counts and is the one that the form names. If either is refused, nothing changes, and the page is told.
- Read it again works exactly when the watch hasn't been moved since its latest reading, and the rules above still allow that kind of reading. What you plot there has its own time, and is accepted only once the settling time has run from the laying down.
- Opening or closing that form changes no reading. It doesn't count as moving the watch, and nor do Fix a typo and new limits. That picking a tile doesn't, and when the button shows, are only tested.
- The guide's next step is to wind if the round has had no winding, and to wait or read exactly when there's a current countdown. It never asks for a position that's no part of the round, and says to lay the watch down only when a countdown can begin.
- Unless you pick a position, the guide never sends you to one whose reading of that kind already counts. Nor does it tell you to wind a watch that could be timed, or that's running down.

### Keeping readings

- An adjustment starts a round with no readings and no countdown. Nothing else ends a round.
- Nothing that you do to a watch changes an earlier round or another watch, and only removing it takes it off the bench.
- Nothing that you do to a watch loses a reading, or changes its time or its kind.
- Timing a position again, or reading it again, puts its last reading of that kind, unchanged, at the end of the replaced ones. Every other position, and the other kind, stay as they were.
- A reading's numbers change only by Fix a typo, and never while it's short. This assumes that the clock never gives the very same instant for laying the watch in one position twice.
- A correction changes only the reading that its form names. That the form names the one it shows, and catches up with another tab, are only tested.
- The rescue of a damaged save puts each watch that can be read on the bench, with its name and its rounds, and sets aside the text of each other. A save that can't be split into watches is set aside whole.
- When a tab's unsaved work is joined to what other tabs have saved, each watch that it added or changed is on the bench with all its rounds. Each that they added or changed is there as they left it. A removed watch comes back only if the other side worked on it. Which save the work began from, when it's joined, and telling you of a copy, are only tested.

### Verdicts

- A reading counts exactly when it's its position's newest, and waited at least its round's settling time. For a next-day one, the check must also be on. The rates and amplitudes below are those that count.
- The full-wind readings pass by themselves exactly when they have every position that you ask for, no position's newest reading is short, every rate is in the band, and no amplitude is below your minimum.
- With the check off, the verdict is theirs alone. With it on, a round passes exactly when they do, the next-day readings have every position that you ask for with none short, and no next-day amplitude or drift is outside your limits.
- A watch is running down, due or missed exactly when its pass waits only for next-day readings. Which of those it is, and when it's due, go by the hours since its last winding.
- The verdict is to inspect exactly when two full-wind rates are further apart than the band is wide, an amplitude is below its kind's minimum, or a drift is too great. If the amplitudes and drifts are fine, that never happens when some slide would have fitted.
- A slide is advised only once the full-wind readings are complete. It centers their dots in the band to within a tenth of a second, and the range given with it is exactly the slides that fit. This assumes that the regulator moves every position equally. A real one does so only roughly, which is why the next round decides.
- The advised slide is slower only if a dot is too fast, and faster only if one is too slow.

### Changing the limits

- Limits are accepted exactly when they make sense, and are the numbers that were read from the form. They become the watch's limits, unless another tab has changed those since the form opened. How two tabs' changes combine is only tested.
- New limits end a countdown, or close the form for a new reading, exactly when they no longer allow that reading. That's when its position has left the round, or its settling time would run past its hours. For a next-day reading, it's also when the check is off, or the full-wind readings no longer pass.
- They close a correction exactly when its reading no longer counts.
- Nothing else that you do to a watch changes its name or its limits. Nothing that you do changes the defaults, apart from setting them.

### Every button and timer

The screens can't change a saved watch themselves. They ask `bench.perform` to. So the claims in `app.stet` prove these of **every button and timer**, including any that's added later.

- Nothing saves but the chime's switch and eight functions in `bench.stet`, `saving.stet` and `spare.stet`, and only a new watch starts with an empty logbook.
- The time of a winding, a laying down, a reading or an adjustment is one that the clock gave.
- A reading's rate and amplitude are the numbers that were read from text, unchanged.
- It takes a yes to remove a watch, to start a practice watch over, or to discard what the bench has set aside.
- It takes a yes to record a winding while the watch is running down or due. That protects its wait only from a winding. An adjustment or new limits can end the wait too.

### Where the proofs stop

- The proofs are about the bench while the page holds it. **Saving it and loading it again are only tested.** That covers whether those eight functions do the right thing, whether the browser keeps the result, whether a sound save comes back whole, and whether a damaged one reaches the rescue. It also covers which texts can be split or read, and the spare copy of what's set aside.
- No claim says that a button asks for the right thing on the right watch, or that a yes was the answer to the right question. None says that the screen shows what the rules gave it, or that it keeps up with the clock.
- Every wait and hour is by the device's clock, and no claim says that it's right.
- The claims on buttons and timers rest on Stet's experimental model of a page.
- A claim says nothing about a step that crashes. Only choosing the next step and numbering the loaded watches are proved never to crash.

### Checked at run time

Saved watches are checked as they load. One is set aside if it has a number out of range, a field that the page doesn't know, a reading from before its countdown ended, or a round that was timed unwound. A saved reading's hours aren't checked again, since only the last winding is kept.

### Only tested

- By Stet's tests: what each button does; reading what you type; the words, the chart and the logbook; which way the watch, the regulator's lever and its arrow point; the practice watches; saving, reloading and working in two tabs, with room and without; damaged defaults and names; and that the notice and its text last.
- By the scripts in site/test, on the built page: that each position has its own color for both kinds of reading, and that earlier dots are pale, in light, dark and print; that the lever moves the advised way; that no link between screens loads the page afresh, at index.html or in a folder; that changing the clock under a countdown doesn't cut it short, whichever screen is showing; that a correction catches up after Back; that a second tab can make room for the first on a bench of nearly 5 MB; that a damaged save of that size is rescued; that as large a bench falls due and is missed as the clock moves on; and that the chime's tones start only as a countdown ends, and not as the form to read it again opens. Nothing checks that they can be heard.

## Where the brief was silent

- A value on the edge of a limit is within it. One minimum amplitude serves for every position.
- A fault is reported as soon as it shows, even partway through a round. You can still time the rest, and the guide says so.
- An adjustment can be recorded at any time, even against advice, since an unrecorded nudge would mix two rounds. It can't be undone.
- New limits apply at once to the current round and its countdown. Dropping a position doesn't drop a reading that it already has.
- Saving the limits changes only what you changed in the form, so another tab's changes stand. The band counts as one setting, and so do the positions.
- A click beside a form doesn't close it. What's typed isn't kept across a reload until it's been saved or plotted.
- The printed sheet has every round, and has rings only for the advised slide.
- **Fix a typo** reopens the latest reading with no new wait, until you lay the watch down, wind it or adjust it. It closes if new limits make that reading short. For a next-day reading, it's offered only while the check is on.
- **Read it again** is offered for a short reading, and while a typo is being fixed. Picking another position's tile closes either form, and takes neither offer away. The tile of the position whose form is open does nothing. A bump ends both, even when it's too late for a new countdown.
- A replaced reading is marked only "replaced", even if it was short too.
- A reading that an earlier version of the page corrected keeps the time of that correction, since its first wasn't saved. So its wait can look longer than it was.
- The text of damaged defaults is set aside too, so that your limits never change without a notice.
- If saved watches' ids clash, all of them stay on the bench, and get new addresses.
- What's set aside is kept twice if there's room. If that fills the browser's storage, saves fail until you discard it.
- The countdown goes by the device's clock, so that it outlasts a reload or a locked phone. It starts over if that clock leaps forward by over half a second while any of the page's screens is showing, or goes back to before it began. If that leaves it outside its hours, it ends. A watch that had settled before a leap forward stays settled.
- A time before the last winding is in neither kind's hours. So if the clock is set back that far, a watch has to be wound before it's timed.
- A countdown that couldn't finish within its hours never begins, so the guide says to wind one settling time before they end. A check is still "Check due" until 28 hours.
- A position that you drop keeps its full-wind reading, but needs no next-day one unless it already has one.
- Next-day readings go on being judged if the full-wind ones stop passing, and a drift follows its newest full-wind rate.
- The logbook gives an earlier round's check, or says that it had none, where that isn't the heading's.
- With the check off, a short next-day reading is marked only "not judged", and a replaced one only "replaced". The check's two numbers still have to make sense.

## The code

site/src/rules has the rules, with no state or views. A new thing to do to a watch is a case of `Deed`, in `watch.stet` there. `loading.stet` there reads a save, `bench.stet` keeps it, `countdowns.stet` looks out for leaps of the clock, and site/src/views draws the page, with each view's styles and tests beside it.

The page uses Stet's look, icons, dialogs, toasts, tooltips, relative times and data table. It leaves out the two-thumb slider, because a band's edges are typed to a tenth of a second; tabs, because the position tiles are actions and not panels; shortcuts, because the focus follows the timing steps, so Enter does each; and undo, because undoing an adjustment would bring stale readings back.
