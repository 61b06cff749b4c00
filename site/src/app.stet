import widgets/dialog
import widgets/tabs
import widgets/toasts
import ./rules/entry { Entry }
import ./sample/example
import ./state/desk
import ./state/keys
import ./state/other_versions  // Its task starts with the page.
import ./state/portfolio
import ./views/critique { CritiqueStep }
import ./views/label { LabelStep }
import ./views/masthead { Masthead }
import ./views/write { WriteStep }

// No sheet is deleted without a yes.
claim before portfolio.remove(_) { dialog.confirm returned true }

// An entry is made only to be added under a new id, and never to take the place of one that's kept.
claim never uses Entry.new except [portfolio.add]

view Page() {
  <div id="top" class="studio" on.keydown={keys.press(event)}>
    <Masthead/>
    <main>
      if portfolio.sheets.size == 1 and desk.title == example.title { <Welcome/> }
      <tabs.Panel id="steps" class="step">
        if portfolio.visit is some(visit) { <CurrentStep key={visit.number}/> }
      </tabs.Panel>
    </main>
    <dialog.ConfirmDialog/>
    <toasts.ToastList/>
  </div>
}

view CurrentStep() {
  match desk.step {
    :write => <WriteStep/>
    :label => <LabelStep/>
    :critique => <CritiqueStep/>
  }
}

view Welcome() {
  <p class="welcome">
    <b>"Write"</b>
    " on a blank sheet or open a sample. "
    <b>"Label"</b>
    " its stems, ovals and joins. "
    "Get back a "
    <b>"critique"</b>
    " of its slant, height and rhythm. This one has been done for you."
  </p>
}
