// Where she types what the timing machine shows.
import widgets/toasts
import ../bench
import ../rules/job { Refusal, Rest }
import ../rules/practice { Display }
import ../rules/units { flip_sign, read_amplitude, read_rate, signed }
import ../rules/watch { Watch }

table Field | hint: Str {
  rate      | "Type the rate in seconds a day, such as +4 or −12.5."
  amplitude | "Type the amplitude in whole degrees, from 1 to 360."
}

table explain(refusal: Refusal) -> Str {
  :not_settled  => "That wasn’t recorded, because the watch hasn’t settled yet."
  :out_of_hours => "That wasn’t recorded, because the hours for this reading have run out."
  :changed      => "That wasn’t recorded, because this reading has changed in another tab."
  else          => "That wasn’t recorded, because this watch has moved on in another tab."
}

pub view ReadingForm(watch: Watch, rest: Rest) {
  var shown = watch.job.form_for(rest).shown()
  var typed_rate = @shown.map(it => signed(it.rate)) else ""
  var typed_amplitude = @shown.map(it => "{it.amplitude}") else ""
  var wrong: Field? = none

  fn point_out(field: Field) {
    @wrong = field
    Window.focus(field.name)
  }

  fn submit() {
    rate = read_rate(@typed_rate) else return point_out(:rate)
    amplitude = read_amplitude(@typed_amplitude) else return point_out(:amplitude)
    if bench.perform(watch.id, :record(rest, @shown, rate, amplitude)) is some(refusal) {
      toasts.show(explain(refusal), kind: :error)
    }
  }

  fn copy_from(display: Display) {
    @typed_rate = signed(display.rate)
    @typed_amplitude = "{display.amplitude}"
    @wrong = none
    Window.focus("plot")
  }

  <form autocomplete="off" on.submit={submit()} on.input={@wrong = none}>
    // A phone's number pad may have no minus key.
    <button
      type="button"
      aria-label="Change the sign"
      on.click={
        @typed_rate = flip_sign(@typed_rate)
        Window.focus("rate")
      }
    >
      "±"
    </button>
    <label>
      "Rate (s/day)"
      <input
        id="rate"
        inputmode="decimal"
        autofocus
        aria-invalid={@wrong == :rate}
        value={edit @typed_rate}
      />
    </label>
    <label>
      "Amplitude (°)"
      <input
        id="amplitude"
        inputmode="numeric"
        aria-invalid={@wrong == :amplitude}
        value={edit @typed_amplitude}
      />
    </label>
    <button id="plot" class="primary big">"Plot it"</button>
  </form>
  if @wrong is some(field) { <p class="danger" role="alert">{field.hint}</p> }
  if watch.practice is some(practice) {
    <button class="small" on.click={copy_from(practice.display(rest.position))}>
      "Type them for me"
    </button>
  }
}
