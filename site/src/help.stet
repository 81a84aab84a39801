// The exhibit's label: how to play, what the marks mean, and a little science.
import widgets/dialog
import widgets/shortcuts
import ./comparison { tolerance }
import ./field { Field }
import ./grid { Spot }
import ./keys
import ./magnets { Magnet, Magnets }
import ./paint/skyline { Fold }
import ./storm { Curtain }
import ./world { planet_radius }

pub view Help(on.close) {
  <dialog.Dialog class="help" aria-label="How it works" on.close={on.close()}>
    <header>
      <h2>"How it works"</h2>
      <button class="primary" autofocus on.click={on.close()}>"Got it"</button>
    </header>
    <ol>
      <li>
        <b>"Observe. "</b>
        "Tap the sky to release a puff or place a compass, and drag it to sweep for clues. "
        "Both planets get the same ones."
      </li>
      <li>
        <b>"Match. "</b>
        "Drag the magnets in your planet, and turn them by the knob or with a tap. "
        "Dashed lines and small arrows show what the mystery planet does."
      </li>
      <li>
        <b>"Reveal. "</b>
        "When every observation is within {tolerance}°, open the planet and see its whole field."
      </li>
    </ol>
    <section class="storm-lesson">
      <p>
        <b>"Stuck? Turn on the storm. "</b>
        "It lights up the whole ground, and says whether each move is warmer or colder. "
        <b class="north">"Pink"</b>
        " lies over a north pole, and "
        <b class="south">"green"</b>
        " over a south pole."
      </p>
      <StormPicture
        spot={Spot { x: 0, y: -2 }}
        label="A magnet just under the ground, with a tall pink peak over its north pole"
      >
        "A tall, narrow glow means a magnet close below."
      </StormPicture>
      <StormPicture
        spot={Spot { x: 0, y: 0 }}
        label="A magnet at the center, with low pink over the half that its north pole faces"
      >
        "A low, wide glow means a deep one."
      </StormPicture>
    </section>
    <ul class="legend">
      <li>
        <b class="north">"Pink"</b>
        " particles head for a north pole, and "
        <b class="south">"green"</b>
        " ones for a south pole. Auroras crowd together above a pole that's near the surface."
      </li>
      <li>
        "A needle's "
        <b class="north">"pink tip"</b>
        " points along the field, away from north poles."
      </li>
      <li>
        "A "
        <b>"cross"</b>
        " marks where the field is too weak to follow. "
        "After the reveal, those parts of the sky are dotted."
      </li>
      <li>
        "The "
        <b class="mismatch">"marker"</b>
        " points to the observation that fits worst. "
        "Streams are compared by where they end, and never fit if they end in different ways. "
        "A compass that feels a field on only one planet counts as 180° off."
      </li>
      <li>
        "Too crowded? Select a puff or compass, and press "
        <b>"Just one"</b>
        " to hide the others. The worst fit still shows in the marker's ring. "
        "If that's another puff, only its numbered dot shows, until you tap it."
      </li>
    </ul>
    <p class="muted">
      "Earth's auroras are made in much the same way. "
      "Charged particles spiral down its magnetic field, and make the air glow near the poles."
    </p>
    <details>
      <summary>"Keyboard"</summary>
      <shortcuts.Sheet commands={keys.commands}/>
    </details>
  </dialog.Dialog>
}

// The curtain of a lone magnet that faces up, by the same calculation and scale as the planets'.
view StormPicture(spot: Spot, label: Str, children: view()) {
  live curtain = Curtain.of(Field.of(Magnets.of([Magnet { spot, heading: :up }])))

  <figure>
    <svg viewBox="-4.6 -5.3 9.2 9.2" role="img" aria-label={label}>
      for i, fold in skyline.folds(@curtain) key i {
        <polygon class={if fold.is_pink { "north" } else { "south" }} points={corners(fold)}/>
      }
      <circle r={planet_radius}/>
      for (letter, top) in [("N", spot.y * 10 - 8), ("S", spot.y * 10)] key letter {
        <g class={if letter == "N" { "north" } else { "south" }} transform="scale(0.1)">
          <rect x={spot.x * 10 - 4} y={top} width="8" height="8"/>
          <text x={spot.x * 10} y={F64(top) + 6.5}>{letter}</text>
        </g>
      }
    </svg>
    <figcaption>children()</figcaption>
  </figure>
}

// The planet is drawn over the rest of the shape, which is closed underground.
fn corners(fold: Fold) -> Text {
  fold.rays.map(ray => ray.at(1.0)).map(it => "{it.x.to_fixed(2)},{it.y.to_fixed(2)}").join(" ")
}
