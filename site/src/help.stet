// The rules, in a dialog.
import widgets/dialog

import ./clicks
import ./game { years }
import ./river { meters_per_unit, river_flow }
import ./shipping { patience_years }

pub view Help(children: view(), on.close) {
  live km_per_unit = (F64(meters_per_unit) / 1000.0).to_fixed(1)

  <dialog.Dialog aria-label="How to play" on.close={on.close()} on.click={clicks.remember(event)}>
    <h2 tabindex="-1" autofocus>"How to play"</h2>
    <dl class="rules">
      <dt>"Fork"</dt>
      <dd>
        "A pulse of floodwater visits each mouth in turn, and a needle crosses it. Press then, and "
        "the mouth splits where the needle is. The smaller branch turns further. Dotted lines show "
        "where each would go, and a red cross where it would choke. If you're just too late, you "
        "still get the needle's last split, for as long as the Fork button shows it."
      </dd>
      <dt>"Choke"</dt>
      <dd>
        "The river has {river_flow} units of water. Each can keep {@km_per_unit} km of clean "
        "channel open, but a weak or shut-in channel gathers silt. When the ring round a mouth's "
        "number fills, it closes, and its water goes down the nearest other branch."
      </dd>
      <dt>"Win"</dt>
      <dd>
        "You have {years} years. Join every island to the shore, build enough land, and keep one "
        "mouth strong enough for ships. Each of those earns a star. Ships will wait "
        "{patience_years} years in all, and then the port closes. Its star takes a port that "
        "hasn't closed, and a strong enough mouth at the end."
      </dd>
      <dt>"Go back"</dt>
      <dd>
        "Take back undoes your last fork, and pauses. Fork and Pass are off until you resume. While "
        "you're paused, or once you've finished, the Year slider shows any earlier year. Looking "
        "changes nothing, but playing from a year drops every move from then on. A game that went "
        "back counts like any other."
      </dd>
      <dt>"Keep"</dt>
      <dd>
        "Your unfinished game waits on the menu until you start another. So does your best on each "
        "coast, which you can see again, watch grow and play from."
      </dd>
    </dl>
    children()
    <button class="primary" on.click={on.close()}>"Got it"</button>
  </dialog.Dialog>
}
