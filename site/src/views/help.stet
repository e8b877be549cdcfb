import widgets/dialog

// `children` is the list of keys.
pub view Help(children: view(), on.close) {
  <dialog.Dialog aria-label="How to play" on.close={on.close()}>
    <div class="stack">
      <h2 tabindex="-1" autofocus>"How to play"</h2>
      <p>
        "Drag the door to turn it, flick it to send it spinning, or hold it back. "
        "A crowd can still inch it along under your hand, but not under the brake. "
        "Tap the floor to send the guide there. She's the one with the flag. "
        "Tap a tourist to see how they size up the door, on a card that keeps out of their way. "
        "Where people overlap, a press picks whoever is on top. "
        "Opening this help ends any press."
      </p>
      <p>
        "Tourists only step in when the opening looks wide enough for their speed and nerve. "
        "Those in matching coats hold hands, and ride round again if the door parts them. "
        "Leave the door alone, and they'll shove it round themselves."
      </p>
      <p>
        "Over 20 rpm, riders with at least 60% nerve hang on, unless you pull them out by the "
        "collar. The others fly out."
      </p>
      <h3>"Tugging"</h3>
      <p>
        "During play, drag anyone who isn't riding, starting outside the door, to pull them along "
        "by the collar. "
        "Companions go along with a gentle pull, and a yank breaks their grip. "
        "A pull lends no nerve, so they balk at an opening that looks too narrow. "
        "Pull them against a wing to shove the door, which never takes the brake off. "
        "Tug the guide, and the group chases her, but her meeting point stays put."
      </p>
      <p>
        "The collar slips after a second at over 3 m from the pointer. "
        "The keys still work during a tug. "
        "Pausing, a new group or any other interruption lets go."
      </p>
      <h3>"Tossing"</h3>
      <p>
        "Let go of someone who's going at 3 m/s or more, and isn't riding, to toss them. "
        "They tumble on and bounce off walls, until they slow down, enter the door or are caught. "
        "Anyone they hit is bowled over, and counted once in each toss. "
        "T tosses whoever's card is open toward the axle, unless they're riding or held."
      </p>
      <h3>"Setting up a shot"</h3>
      <p>
        "While it's paused, dragging anyone slides them, riding or not, and the pause goes on. "
        "They stand still where you let go, and sliding a tumbler ends their toss. "
        "Walls, glass and an opening that looks too narrow stop them, but other people don't. "
        "Any who overlap squash apart once play goes on. "
        "A rider stays in their compartment until you lead them out by its mouth. "
        "To turn the door, drag a bare part of it, which ends the pause."
      </p>
      <p>
        "Companions stay where they are, and lose their grip if it's stretched too far. "
        "The guide's meeting point stays put. "
        "Ending the pause, or any other interruption, lets go. "
        "T does nothing to someone who's being slid, so let go first, and then take your shot."
      </p>
      children()
      <button class="primary" on.click={on.close()}>"Back to the door"</button>
    </div>
  </dialog.Dialog>
}
