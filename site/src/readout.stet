// The panel under the planets, which says how well the guess fits.
import icons { Icon }
import ./comparison { Observation }
import ./double_press { GuardedButton, Switch }
import ./exhibit
import ./words

pub view Readout() {
  live message = words.message(exhibit.round, exhibit.comparison)
  live worst = exhibit.comparison.worst_index()

  <section class="readout" aria-label="How well it fits">
    <div class="message" role="status">
      <strong>{@message.headline}</strong>
      <p>{@message.detail}</p>
    </div>
    <ol class="bars" aria-label="Observations">
      for i, observation in exhibit.comparison.observations key observation.source.title() {
        <Bar observation={observation} is_worst={@worst == i}/>
      }
    </ol>
    <Actions/>
  </section>
}

view Actions() {
  live round = exhibit.round

  // One button both reveals and moves on, so that it keeps the focus.
  fn go_on() {
    if @round.is_revealed() { exhibit.start(@round.next_level()) } else { exhibit.reveal_magnets() }
  }

  <div class="actions">
    <Switch
      class="action storm"
      is_on={@round.bench.sources.has_storm()}
      on.press={exhibit.switch_storm()}
    >
      <Icon name={icons.sun}/>"Storm"
    </Switch>
    <GuardedButton
      class="action"
      disabled={not @round.can_hint()}
      data-tip="Shows where one magnet is, but not which way it faces"
      data-tip-side="top"
      on.press={exhibit.hint()}
    >
      <Icon name={icons.lightbulb}/>"Hint"
    </GuardedButton>
    <GuardedButton
      class="action"
      class.primary={@round.is_revealed() or exhibit.comparison.all_fit()}
      on.press={go_on()}
    >
      if not @round.is_revealed() {
        <Icon name={icons.eye}/>"Reveal"
      } else if @round.next_level() > @round.puzzle.level {
        "Try {@round.next_level()} magnets"
      } else {
        "Try another"
      }
    </GuardedButton>
  </div>
}

// A probe's bar selects it. The storm has nothing to select.
view Bar(observation: Observation, is_worst: Bool) {
  live remark = if is_worst { ", the worst fit" } else { "" }
  live label = "{observation.source.title()}, {observation.degrees()}° off{@remark}"

  <li class.fits={observation.fits()} class.worst={is_worst}>
    match observation.source {
      :probe(probe) => <button
        class="bar plain"
        aria-pressed={exhibit.session.selected_probe == probe.name}
        on.click={exhibit.select_probe(probe.name)}
        aria-label={@label}
      >
        <Gauge degrees={observation.degrees()}/>
        <span class="tag tag-{probe.name.kind.name}">{probe.name.tag()}</span>
      </button>
      :storm => <div class="bar" role="img" aria-label={@label}>
        <Gauge degrees={observation.degrees()}/>
        <span class="tag tag-storm"><Icon name={icons.sun}/></span>
      </div>
    }
  </li>
}

// The length goes by the square root, so that the last few degrees can still be seen.
view Gauge(degrees: Int) {
  live length = (F64(degrees) / 180.0).sqrt() * 100.0

  <span class="degrees">"{degrees}°"</span>
  <span class="track"><span style.flex-basis="{@length.round()}%"></span></span>
}
