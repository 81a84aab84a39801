// The panel under the planets, which says how well the guess fits.
import icons { Icon }
import ./comparison { Observation }
import ./exhibit
import ./words

pub view Readout() {
  live message = words.message(exhibit.round, exhibit.comparison)
  live worst = exhibit.comparison.worst_index()

  <section class="readout" aria-label="How well it fits">
    <div class="message" role="status">
      <strong>{@message.headline}</strong>
      <p>{@message.detail}</p>
    </div>
    <ol class="bars" aria-label="Observations">
      for i, observation in exhibit.comparison.observations key observation.probe.name.tag() {
        <Bar observation={observation} is_worst={@worst == i}/>
      }
    </ol>
    <div class="actions">
      <button
        class.primary={exhibit.comparison.all_fit()}
        disabled={exhibit.round.is_revealed()}
        on.click={exhibit.reveal_magnets()}
      >
        <Icon name={icons.eye}/>"Reveal"
      </button>
    </div>
  </section>
}

// The bar's height goes by the square root, so that the last few degrees can still be seen.
view Bar(observation: Observation, is_worst: Bool) {
  live name = observation.probe.name
  live height = (F64(observation.degrees()) / 180.0).sqrt() * 100.0

  <li class.fits={observation.fits()} class.worst={is_worst}>
    <button
      class="plain"
      aria-pressed={exhibit.session.selected_probe == @name}
      on.click={exhibit.select_probe(@name)}
      aria-label="{@name.title()}, {observation.degrees()}° off{if is_worst { ", the worst fit" } else { "" }}"
    >
      <span class="degrees">"{observation.degrees()}°"</span>
      <span class="track"><span style.height="{@height.round()}%"></span></span>
      <span class="tag tag-{@name.kind.name}">{@name.tag()}</span>
    </button>
  </li>
}
