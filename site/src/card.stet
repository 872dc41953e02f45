// The card of the speck that's picked.
import icons { Icon }
import ./controls
import ./dossier { Dossier }
import ./guide

// The focus goes back to the sky, so that the keyboard can ask again.
fn close() {
  controls.end_pick()
  Window.focus("sky")
}

pub view Card(facts: Dossier) {
  <section class="speck-card" aria-labelledby="picked" on.keydown.escape={close()}>
    <header>
      <span class="swatch" style.color="{guide.css_color_of(facts.class)}"></span>
      <h2 id="picked" aria-live="polite">{facts.title()}</h2>
      <button class="ghost small" on.click={close()}><Icon name={icons.x}/>"Close"</button>
    </header>
    <dl>
      for line in facts.lines() {
        <dt>{line.heading}</dt>
        <dd>{line.words}</dd>
      }
    </dl>
  </section>
}
