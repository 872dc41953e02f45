// The classes, with their colors and counts. Choosing one puts it in the spotlight.
import ./controls
import ./guide
import ./report { Report, Tally }

pub view Legend(latest: Report) {
  <section>
    <h2 id="released">"{latest.released.with_noun("speck", "specks")} released"</h2>
    <div class="shares" aria-hidden="true">
      for tally in latest.tallies {
        <span style.flex-grow={tally.count} style.color="{guide.css_color_of(tally.class)}"></span>
      }
    </div>
    <ul class="legend">
      for tally in latest.tallies { <Row tally={tally} story={latest.story}/> }
    </ul>
  </section>
}

view Row(tally: Tally, story: Text?) {
  live is_lit = controls.chosen.spotlight?.class == tally.class

  <li class.lit={@is_lit}>
    <button
      class="plain class-{tally.class.name}"
      aria-expanded={@is_lit}
      on.click={controls.toggle_spotlight(tally.class)}
    >
      <span class="swatch" style.color="{guide.css_color_of(tally.class)}"></span>
      <span class="name">{guide.name_of(tally.class)}</span>
      <span class="count">{tally.count.with_commas()}</span>
    </button>
    if @is_lit {
      <p class="muted">{guide.meaning_of(tally.class)}</p>
      if story is some(told) {
        <p>
          <span id="story">{told}</span>" "
          <button class="link" on.click={controls.show_another()}>"Show another"</button>
        </p>
      }
    }
  </li>
}
