# Regulating a Watch

A bench guide that times a serviced watch in each position, and shows whether moving the regulator can bring it within target. It's one web page with no server, written in Stet. Stet's pages are experimental, and this one has only been tried in Chromium.

## Using it

1. Choose **Time a watch**, and set its target band, minimum amplitude, settling time and positions. Or try one of the three practice watches, which settle in three seconds.
2. Wind it, lay it as the drawing shows, and wait for the chime. Type the rate and amplitude from your timing machine. Click a position's tile to time it again, or out of turn.
3. The round ends in one of three ways: it **passes**, you're shown how far to **slide** the dots with the regulator, or you're sent to **inspect** the movement.
4. Record whatever you do to the watch. That starts a fresh round, and the earlier dots turn pale.

Watches are kept in this browser only. The logbook has every round's numbers, and prints with the chart.

    stet run --watch    # serves the page, and needs Node 22.15 or later
    stet test           # runs the tests, some of which need Chromium
    stet prove          # proves the claims
    stet release        # writes the site to site/dist

## The rules, and how they're checked

These are **proved**, in `job.stet` and `verdict.stet` under site/src/rules.

- A reading is accepted exactly when it's for the countdown in hand, and that countdown has run out. A refused one changes nothing. Laying the watch down again starts the countdown over, and nothing is timed in a round until the watch has been wound for it.
- An adjustment starts a round with no readings and no countdown, and keeps the earlier rounds as they were.
- A round passes exactly when it has every position that you ask for, every rate is in the band, and no amplitude is below your minimum.
- The verdict is to inspect exactly when two rates are further apart than the band is wide, or an amplitude is too low. If the amplitudes are fine, that never happens when some slide would have fitted.
- A slide is advised only for a complete round. It centers the dots in the band to within a tenth of a second, and the range given with it is exactly the slides that fit. This takes the regulator to move every position equally. A real one does so only roughly, which is why the next round decides.

These are **only tested**: that the page hands those rules the right time, numbers and round; reading what you type; the words, the chart, the drawings and the logbook; the practice watches; and saving, reloading and working in two tabs. Nothing checks that the chime can be heard.

## Where the brief was silent

- A value on the edge of a limit is within it. One minimum amplitude serves for every position.
- A fault is reported as soon as it shows, even partway through a round. You can still time the rest.
- An adjustment can be recorded at any time, even against advice, since an unrecorded nudge would mix two rounds. It can't be undone.
- New limits apply at once to the current round and its countdown. Readings already taken stand, and earlier rounds keep their own limits. Dropping a position doesn't drop a reading that it already has.
- **Fix a typo** reopens the latest reading with no new wait, until you lay the watch down, wind it or adjust it.
- The countdown goes by the device's clock, so that it outlasts a reload or a locked phone. Setting that clock forward shortens it.

## The code

site/src/rules has the rules, with no state or views. `bench.stet` keeps the saved watches, and site/src/views draws the page, with each view's styles and tests beside it.

The page uses Stet's look, icons, dialogs, toasts, tooltips, relative times and data table. It leaves out the two-thumb slider, because a band's edges are typed to a tenth of a second; tabs, because the position tiles are actions and not panels; shortcuts, because the focus follows the timing steps, so Enter does each; and undo, because undoing an adjustment would bring stale readings back.
