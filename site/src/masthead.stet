// The title, and the buttons that choose a planet.
import icons { Icon }
import ./exhibit
import ./help { Help }
import ./puzzle { levels }
import ./toolbars { IconButton }

pub view Masthead() {
  var is_help_open = false

  <header>
    <hgroup>
      <h1>"Magnets in a Toy Planet"</h1>
      <p>
        "Auroras give away what's buried below. Can you build a planet that glows the same way?"
      </p>
    </hgroup>
    <div class="levels" role="group" aria-label="Hidden magnets">
      <span class="muted">"Magnets"</span>
      <div class="segmented">
        for level in levels {
          <button
            aria-label={level.with_noun("magnet", "magnets")}
            aria-pressed={exhibit.round.puzzle.level == level}
            on.click={if exhibit.round.puzzle.level != level { exhibit.change_planet(level) }}
          >
            "{level}"
          </button>
        }
      </div>
    </div>
    <button on.click={exhibit.change_planet(exhibit.round.puzzle.level)}>
      <Icon name={icons.shuffle}/>"New planet"
    </button>
    <IconButton label="How it works" on.click={@is_help_open = true}>
      <Icon name={icons.circle_help}/>
    </IconButton>
  </header>
  if @is_help_open { <Help on.close={@is_help_open = false}/> }
}
