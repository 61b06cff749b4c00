import icons { Icon }
import ../state/desk
import ../state/portfolio
import ../state/sheet_files
import ./earlier_try { EarlierTryChoice }

// The sheet's title, which can be typed over, and then the buttons of the step that's showing.
pub view SheetBar(children: view()) {
  <div class="sheet-bar">
    <input
      aria-label="Sheet title"
      placeholder="Untitled sheet"
      maxlength="80"
      value={desk.title}
      on.input={portfolio.rename(value)}
    />
    <div class="row">
      <EarlierTryChoice/>
      children()
      <button class="ghost" on.click={sheet_files.download()}>
        <Icon name={icons.download}/>"Save file"
      </button>
    </div>
  </div>
}
