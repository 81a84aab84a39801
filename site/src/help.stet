// The exhibit's label: how to play, what the marks mean, and a little science.
import widgets/dialog
import widgets/shortcuts
import ./comparison { tolerance }
import ./keys

pub view Help(on.close) {
  <dialog.Dialog class="help" aria-label="How it works" on.close={on.close()}>
    <header>
      <h2>"How it works"</h2>
      <button class="primary" autofocus on.click={on.close()}>"Got it"</button>
    </header>
    <ol>
      <li>
        <b>"Observe. "</b>
        "Tap the sky to release a puff or place a compass, and drag it to sweep for clues. "
        "Both planets get the same ones."
      </li>
      <li>
        <b>"Match. "</b>
        "Drag the magnets in your planet, and turn them by the knob or with a tap. "
        "Dashed lines and small arrows show what the mystery planet does."
      </li>
      <li>
        <b>"Reveal. "</b>
        "When every observation is within {tolerance}°, open the planet and see its whole field."
      </li>
    </ol>
    <ul class="legend">
      <li>
        <b class="north">"Pink"</b>
        " particles head for a north pole, and "
        <b class="south">"green"</b>
        " ones for a south pole. Auroras crowd together above a pole that's near the surface."
      </li>
      <li>
        "A needle's "
        <b class="north">"pink tip"</b>
        " points along the field, away from north poles."
      </li>
      <li>
        "A "
        <b>"cross"</b>
        " marks where the field is too weak to follow. "
        "After the reveal, those parts of the sky are dotted."
      </li>
      <li>
        "The "
        <b class="mismatch">"marker"</b>
        " points to the observation that fits worst. "
        "Streams are compared by where they end, and never fit if they end in different ways. "
        "A compass that feels a field on only one planet counts as 180° off."
      </li>
    </ul>
    <p class="muted">
      "Earth's auroras are made in much the same way. "
      "Charged particles spiral down its magnetic field, and make the air glow near the poles."
    </p>
    <details>
      <summary>"Keyboard"</summary>
      <shortcuts.Sheet commands={keys.commands}/>
    </details>
  </dialog.Dialog>
}
