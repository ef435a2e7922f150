// Makes links that hold a whole song, and opens them.
import browser
import router
import widgets/dialog
import widgets/toasts
import ./commands
import ./song_code { decode, encode }
import ./studio

task open_link {
  restart on router.fragment()

  code = router.fragment()
  if decode(code) is some(song) {
    commands.open(song, :link)
    toasts.show("This is a shared maze. It replaces your own only if you change it.")
    return
  }

  if studio.is_borrowed { commands.open(studio.own_song(), :own) }
  if not code.is_empty() {
    toasts.show("That link doesn't hold a whole maze.", kind: :error)
  }
}

pub view ShareDialog(on.close) {
  var link = "{window.origin}/#{encode(studio.song)}"
  var notice = ""

  action copy_link() {
    skip if running

    is_copied = await Clipboard.write(@link)
    @notice = if is_copied { "Copied." } else { "Select the link, and copy it by hand." }
  }

  <dialog.Dialog aria-label="Share this maze" on.close={on.close()}>
    <div class="stack">
      <h2>"Share this maze"</h2>
      <p>"The link holds every wall, chime and visitor."</p>
      <input aria-label="Link" readonly value={@link}/>
      <div class="row">
        <button class="primary" autofocus on.click={copy_link()}>"Copy the link"</button>
        <span role="status">{@notice}</span>
        <button class="end" on.click={on.close()}>"Close"</button>
      </div>
    </div>
  </dialog.Dialog>
}
