import browser
import widgets/dialog
import widgets/toasts
import widgets/tooltips
import ./double_press
import ./finger_clicks
import ./frames
import ./keys
import ./masthead { Masthead }
import ./pointing
import ./readout { Readout }
import ./revisits
import ./stage { Stage }
import ./steady { ReadoutRoom }
import ./toolbars { MysteryToolbar, TrendBadge, YourToolbar }

// Nothing calls frames or revisits. They're imported so that their tasks start with the page.
view Page() {
  <main class="dark" on.keydown={keys.press(event)} on.mount={watch_presses(element)}>
    <Masthead/>
    <div class="planets">
      <section>
        <MysteryToolbar/>
        <Stage side={:mystery}/>
      </section>
      <section>
        <YourToolbar/>
        <TrendBadge/>
        <Stage side={:yours}/>
      </section>
    </div>
    <ReadoutRoom is_held={pointing.is_holding_piece}><Readout/></ReadoutRoom>
    <dialog.ConfirmDialog/>
    <toasts.ToastList/>
    <tooltips.Tooltips/>
  </main>
}

fn watch_presses(page: HTMLElement) {
  double_press.watch(page)
  finger_clicks.watch(page)
}
