// The heading and the buttons above each planet.
import icons { Icon }
import ./description
import ./double_press { Switch }
import ./exhibit
import ./probes { Kind }

pub view MysteryToolbar() {
  live selected = exhibit.session.selected_probe

  <header class="mystery">
    <hgroup>
      <h2>"Mystery planet {exhibit.round.puzzle.number}"</h2>
      <p>
        if exhibit.tool == :puff {
          "Tap the sky to release a puff."
        } else {
          "Tap the sky to place a compass."
        }
      </p>
    </hgroup>
    <div class="tools">
      <div class="segmented" role="group" aria-label="What to put in the sky">
        for kind in Kind.all { <ToolButton kind={kind}/> }
      </div>
      <JustOneButton/>
      <IconButton
        label="Remove {@selected?.title() else "a puff or compass"}"
        disabled={@selected is none}
        on.click={exhibit.remove_probe()}
      >
        <Icon name={icons.eraser}/>
      </IconButton>
    </div>
  </header>
}

view ToolButton(kind: Kind) {
  live left = exhibit.round.bench.sources.left(kind)

  <button
    aria-label={kind.title}
    aria-pressed={exhibit.tool == kind}
    data-tip={if @left > 0 { "{@left} left" } else { "None left, so the oldest is used again" }}
    on.click={exhibit.choose_tool(kind)}
  >
    <Icon name={if kind == :puff { icons.sparkles } else { icons.compass }}/>
    <span class="tool-name">{kind.title}</span>
    <small class="left">"{@left}"</small>
  </button>
}

view JustOneButton() {
  <Switch
    class="just-one"
    is_on={exhibit.just_one is not none}
    disabled={not exhibit.session.can_switch_just_one()}
    on.press={exhibit.switch_just_one()}
  >
    "Just one"
  </Switch>
}

pub view YourToolbar() {
  live selected = exhibit.round.bench.guess.all[exhibit.session.selected_magnet]

  <header class="yours">
    <hgroup>
      <h2>"Your planet"</h2>
      <p class.covered={exhibit.session.trend is not none}>
        "Drag and turn magnets to match the dashes."
      </p>
    </hgroup>
    <p class="selection sr-only" aria-live="polite">
      "The selected magnet is in {description.magnet(@selected)}."
    </p>
    <div class="tools">
      <span class="muted tool-name" aria-hidden="true">"Turn"</span>
      <IconButton label="Turn left" on.click={exhibit.turn_magnet(-1)}>
        <Icon name={icons.rotate_ccw}/>
      </IconButton>
      <IconButton label="Turn right" on.click={exhibit.turn_magnet(1)}>
        <Icon name={icons.rotate_cw}/>
      </IconButton>
      <button class="ghost" disabled={not exhibit.session.can_undo()} on.click={exhibit.undo()}>
        "Undo"
      </button>
    </div>
  </header>
}

// A screen reader announces only what's changed, so the number is there for a second "Warmer".
pub view TrendBadge() {
  live degrees = exhibit.comparison.observations.first_where(it => it.source == :storm)?.degrees()

  <div class="trend" aria-live="polite" aria-atomic="true">
    if exhibit.session.trend is some(trend) and @degrees is some(degrees) {
      <strong class="trend-{trend.name}" key={degrees}>
        <Icon name={if trend == :warmer { icons.flame } else { icons.snowflake }}/>{trend.word}
      </strong>
      <span class="sr-only">"The storm is {degrees}° off."</span>
    }
  </div>
}

pub view IconButton(label: Str, children: view(), ...button) {
  <button class="icon ghost" aria-label={label} data-tip={label} ...>children()</button>
}
