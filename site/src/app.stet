import browser
import widgets/dialog
import widgets/toasts
import widgets/tooltips
import ./double_press
import ./keys
import ./masthead { Masthead }
import ./readout { Readout }
import ./stage { Stage }
import ./toolbars { MysteryToolbar, YourToolbar }

view Page() {
  <main class="dark" on.keydown={keys.press(event)} on.mount={double_press.watch(element)}>
    <Masthead/>
    <div class="planets">
      <section>
        <MysteryToolbar/>
        <Stage side={:mystery}/>
      </section>
      <section>
        <YourToolbar/>
        <Stage side={:yours}/>
      </section>
    </div>
    <Readout/>
    <dialog.ConfirmDialog/>
    <toasts.ToastList/>
    <tooltips.Tooltips/>
  </main>
}
