import widgets/dialog

// `children` is the list of keys.
pub view Help(children: view(), on.close) {
  <dialog.Dialog aria-label="How to play" on.close={on.close()}>
    <div class="stack">
      <h2 tabindex="-1" autofocus>"How to play"</h2>
      <p>
        "Drag the door to turn it, flick it to send it spinning, or hold it back. "
        "A crowd can still inch it along under your hand, but not under the brake. "
        "Tap the floor to send the guide there. She's the one with the flag. "
        "Tap a tourist to see how they size up the door."
      </p>
      <p>
        "Tourists only step in when the opening looks wide enough for their speed and nerve. "
        "Those in matching coats hold hands, and ride round again if the door parts them. "
        "Leave the door alone, and they'll shove it round themselves."
      </p>
      children()
      <button class="primary" on.click={on.close()}>"Back to the door"</button>
    </div>
  </dialog.Dialog>
}
