// The panel under the planets, which says how well the guess fits.
import icons { Icon }
import ./comparison { Observation }
import ./double_press { is_second_click }
import ./exhibit
import ./words

pub view Readout() {
  live message = words.message(exhibit.round, exhibit.comparison)
  live worst = exhibit.comparison.worst_index()

  <section class="readout" aria-label="How well it fits">
    <div class="message" role="status">
      <strong>{@message.headline}</strong>
      <p>{@message.detail}</p>
    </div>
    <ol class="bars" aria-label="Observations">
      for i, observation in exhibit.comparison.observations key observation.probe.name.tag() {
        <Bar observation={observation} is_worst={@worst == i}/>
      }
    </ol>
    <Actions/>
  </section>
}

view Actions() {
  live round = exhibit.round

  // One button both reveals and moves on, so that it keeps the focus. The second half of a double
  // click is ignored, or it would skip the reveal.
  fn go_on(click_count: Int) {
    if is_second_click(click_count) { return }
    if @round.is_revealed() { exhibit.start(@round.next_level()) } else { exhibit.reveal_magnets() }
  }

  <div class="actions">
    <button
      disabled={not @round.can_hint()}
      data-tip="Shows where one magnet is, but not which way it faces"
      data-tip-side="top"
      on.click={if not is_second_click(event.click_count) { exhibit.hint() }}
    >
      <Icon name={icons.lightbulb}/>"Hint"
    </button>
    <button
      class.primary={@round.is_revealed() or exhibit.comparison.all_fit()}
      on.click={go_on(event.click_count)}
    >
      if not @round.is_revealed() {
        <Icon name={icons.eye}/>"Reveal"
      } else if @round.next_level() > @round.puzzle.level {
        "Try {@round.next_level()} magnets"
      } else {
        "Try another"
      }
    </button>
  </div>
}

// The bar's length goes by the square root, so that the last few degrees can still be seen.
view Bar(observation: Observation, is_worst: Bool) {
  live name = observation.probe.name
  live remark = if is_worst { ", the worst fit" } else { "" }
  live length = (F64(observation.degrees()) / 180.0).sqrt() * 100.0

  <li class.fits={observation.fits()} class.worst={is_worst}>
    <button
      class="plain"
      aria-pressed={exhibit.session.selected_probe == @name}
      on.click={exhibit.select_probe(@name)}
      aria-label="{@name.title()}, {observation.degrees()}° off{@remark}"
    >
      <span class="degrees">"{observation.degrees()}°"</span>
      <span class="track"><span style.flex-basis="{@length.round()}%"></span></span>
      <span class="tag tag-{@name.kind.name}">{@name.tag()}</span>
    </button>
  </li>
}
