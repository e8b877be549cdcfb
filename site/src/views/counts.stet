// The figures above the stage.
import ../rules/floor { Headcount }
import ../sim/world { Tally }
import ./door

pub view Sum(count: Headcount, group_size: Int) {
  <dl class="headcount" aria-label="Headcount">
    <div><dt>"outside"</dt><dd id="outside">{count.outside}</dd></div>
    <div class="plus">
      <dt>"in the door"</dt>
      <dd class="riders">
        for n, riders in count.compartments key n {
          <span class="compartment-{n}" class.vacant={riders == 0}>
            <small>"{door.letter(n)} "</small><b>{riders}</b>
          </span>
        }
      </dd>
    </div>
    <div class="plus"><dt>"inside"</dt><dd id="inside">{count.inside}</dd></div>
    <div class="equals"><dt>"in all"</dt><dd id="total">{group_size}</dd></div>
  </dl>
}

pub view Mishaps(tally: Tally) {
  <dl class="mishaps" aria-label="So far">
    <div><dt>"grips lost"</dt><dd>{tally.lost_grips}</dd></div>
    <div><dt>"reunions"</dt><dd>{tally.reunions}</dd></div>
    <div><dt>"extra laps"</dt><dd>{tally.extra_laps}</dd></div>
    <div><dt>"bowled over"</dt><dd id="bowled-over">{tally.bowled_over}</dd></div>
  </dl>
}
