// The first screen.
import icons { Icon }
import locale
import router
import ../asking
import ../bench
import ../rules/positions { Position }
import ../rules/practice { Lesson }
import ../rules/verdict { judge }
import ../rules/waiting { Wait, is_waiting, wait_since }
import ../rules/watch { Details, Watch }
import ../rules/wording
import ../spare
import ./advice { VerdictBadge }
import ./damage_notice { DamageNotice }
import ./hours { ticking_clock }
import ./lesson_card { LessonCard }
import ./limits_dialog { LimitsDialog }
import ./watch_drawing { WatchDrawing }

pub view Home() {
  var is_adding = false

  live waiting = bench.watches.filter(watch => is_waiting(watch.job))
  live clock = ticking_clock(@waiting.map(watch => watch.job.wound_at))

  action start(lesson: Lesson) {
    skip if running

    if bench.watches.first_where(watch => watch.practice?.lesson == lesson) is some(earlier) {
      id = earlier.id
      is_sure = await asking.confirm(
        "Start {earlier.name} over?",
        detail: "It’s already on your bench, and all of its readings will be erased.",
        accept: "Start over",
        is_destructive: true,
      )
      if not is_sure { return }
      bench.remove(id)
    }

    open(bench.start_practice(lesson))
  }

  <main>
    if not spare.set_aside.is_empty() { <DamageNotice/> }
    <section class="hero">
      <div class="pitch">
        <h1>"Regulating a Watch"</h1>
        <p>
          "Time it in each position, and see whether the regulator can bring it in "
          "before you spend an afternoon nudging."
        </p>
        <button class="primary big" on.click={@is_adding = true}>"Time a watch"</button>
      </div>
      <TurningWatch/>
    </section>
    if not bench.watches.is_empty() {
      <section class="stack">
        <h2>"On your bench"</h2>
        <ul class="list panel watches" tabindex="-1">
          for watch in bench.watches { <WatchRow watch={watch} clock={@clock}/> }
        </ul>
      </section>
    }
    <section class="stack">
      <hgroup>
        <h2>"Or practice on one of ours"</h2>
        <p>"They settle in three seconds, and come with their own timing machine."</p>
      </hgroup>
      <div class="lessons">
        for lesson in Lesson.all {
          <LessonCard lesson={lesson} on.choose={start(lesson)}/>
        }
      </div>
    </section>
  </main>
  if @is_adding {
    <LimitsDialog
      title="A new watch"
      accept="Put it on the bench"
      first={Details { name: "", limits: bench.defaults }}
      on.save={open(bench.add(value.name, value.limits))}
      on.close={@is_adding = false}
    />
  }
}

fn open(id: Int) { router.push("?watch={id}") }

view WatchRow(watch: Watch, clock: ticking_clock) {
  // These are apart so that a tick of the clock doesn't judge every watch again.
  live waiting_since = if is_waiting(watch.job) { watch.job.wound_at } else { none }
  live wait = @waiting_since.map(wound_at => wait_since(wound_at, clock.now))

  action ask_to_remove() {
    skip if running

    id = watch.id
    is_sure = await asking.confirm(
      "Remove {watch.name}?",
      detail: "All of its readings will be erased.",
      accept: "Remove",
      is_destructive: true,
    )
    if is_sure { bench.remove(id) }
  }

  <li>
    <div>
      <a href="?watch={watch.id}">{watch.name}</a><small>"Round {watch.job.round_number()}"</small>
    </div>
    if @wait is some(wait) {
      <WaitBadge wait={wait}/>
    } else {
      <VerdictBadge verdict={judge(watch.job.round)}/>
    }
    <button class="ghost icon" aria-label="Remove {watch.name}" on.click={ask_to_remove()}>
      <Icon name={icons.trash_2}/>
    </button>
  </li>
}

view WaitBadge(wait: Wait) {
  <span class="wait">
    <span class="badge {wording.wait_tone(wait)}">{wording.wait_title(wait)}</span>
    if wait is :running_down(due) { " " <small>"Due {locale.date_time(due)}"</small> }
  </span>
}

// It goes through the positions once, and then keeps still.
view TurningWatch() {
  var position = Position.crown_right

  task show_positions {
    for next in Position.all {
      await sleep(2500ms)
      @position = next
    }
  }

  <figure>
    <WatchDrawing position={@position} mood={:awake}/>
    <figcaption>{@position.label}</figcaption>
  </figure>
}
