import widgets/dialog
import widgets/toasts
import ./views/masthead { Masthead }
import ./views/people { People }
import ./views/verdict { Verdict }

view Page() {
  <div class="page">
    <Masthead/>
    <main class="stack"><Verdict/><People/></main>
    <dialog.ConfirmDialog/>
    <toasts.ToastList/>
  </div>
}
