import widgets/dialog
import widgets/toasts
import widgets/tooltips
import ./loops_screen { LoopsScreen }

view Page() {
  <div class="page">
    <header class="toolbar"><h1>"Clothing Swap Circles"</h1></header>
    <main class="stack"><LoopsScreen/></main>
    <dialog.ConfirmDialog/>
    <toasts.ToastList/>
    <tooltips.Tooltips/>
  </div>
}
