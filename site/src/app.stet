import widgets/dialog
import widgets/toasts
import ./views/masthead { Masthead }
import ./views/people { People }

view Page() {
  <div class="page">
    <Masthead/>
    <main><People/></main>
    <dialog.ConfirmDialog/>
    <toasts.ToastList/>
  </div>
}
