import widgets/dialog
import ./state/portfolio
import ./views/masthead { Masthead }
import ./views/write { WriteStep }

// No sheet is deleted without a yes.
claim before portfolio.remove(_) { dialog.confirm returned true }

view Page() {
  <div class="studio">
    <Masthead/>
    if not portfolio.is_loading {
      <main class="step" key={portfolio.open_id}><WriteStep/></main>
    }
    <dialog.ConfirmDialog/>
  </div>
}
