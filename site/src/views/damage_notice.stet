// Says that some saved text was set aside, and lets her take it away or discard it.
import browser
import widgets/dialog
import ../bench
import ../spare

pub view DamageNotice() {
  fn download() {
    Files.download(File([spare.set_aside.join("\n\n")], "watches-set-aside.txt"))
  }

  action ask_to_discard() {
    skip if running

    texts = spare.set_aside
    is_sure = await dialog.confirm(
      "Discard what was set aside?",
      detail: "Its text will be erased. The watches on your bench will stay.",
      accept: "Discard",
      is_destructive: true,
    )
    if is_sure { bench.discard(texts) }
  }

  <div class="alert warning damage" role="alert">
    <p>"Something that was saved in this browser couldn’t be read, so it has been set aside."</p>
    <div class="row">
      <button on.click={download()}>"Download its text"</button>
      <button on.click={ask_to_discard()}>"Discard it"</button>
    </div>
  </div>
}
