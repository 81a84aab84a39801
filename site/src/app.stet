import widgets/dialog
import widgets/toasts
import widgets/tooltips
import ./keys
import ./masthead { Masthead }
import ./readout { Readout }
import ./stage { Stage }
import ./toolbars { MysteryToolbar, YourToolbar }

view Page() {
  <main class="dark" on.keydown={keys.press(event)}>
    <Masthead/>
    <div class="planets">
      <section>
        <MysteryToolbar/>
        <Stage side={:mystery}/>
      </section>
      <section>
        <YourToolbar/>
        <Stage side={:yours}/>
      </section>
    </div>
    <Readout/>
    <dialog.ConfirmDialog/>
    <toasts.ToastList/>
    <tooltips.Tooltips/>
  </main>
}
