// The classes, with their colors and counts.
import ./guide
import ./report { Report }

pub view Legend(latest: Report) {
  <section>
    <h2 id="released">"{latest.released.with_noun("speck", "specks")} released"</h2>
    <div class="shares" aria-hidden="true">
      for tally in latest.tallies {
        <span style.flex-grow={tally.count} style.color="{guide.css_color_of(tally.class)}"></span>
      }
    </div>
    <ul class="legend">
      for tally in latest.tallies {
        <li>
          <span class="swatch" style.color="{guide.css_color_of(tally.class)}"></span>
          <span class="name">{guide.name_of(tally.class)}</span>
          <span class="count">{tally.count.with_commas()}</span>
        </li>
      }
    </ul>
  </section>
}
