// The top of the page: its name, and the ways to another sheet.
import icons { Icon }
import widgets/tabs
import ../sample/sample { Recipe }
import ../state/desk
import ./paper { Ink }
import ./sample_dialog { SampleDialog }
import ./sheets_dialog { SheetsDialog }

type Asking = for_sample | for_sheet

pub view Masthead() {
  var asking: Asking? = none

  <header class="masthead">
    <h1><Wordmark/></h1>
    <tabs.Tabs
      id="steps"
      aria-label="Steps"
      items={desk.Step.all}
      selected={desk.step}
      on.select={desk.go_to(value)}
    >
      view label(step) { {step.title} }
    </tabs.Tabs>
    <div class="row end">
      <button class="ghost" on.click={desk.begin_blank()}>
        <Icon name={icons.file_plus}/>"Blank sheet"
      </button>
      <button class="ghost" on.click={@asking = :for_sample}>
        <Icon name={icons.signature}/>"Sample"
      </button>
      <button class="ghost" on.click={@asking = :for_sheet}>
        <Icon name={icons.layers}/>"Sheets"
      </button>
    </div>
  </header>
  if @asking == :for_sample { <SampleDialog on.close={@asking = none}/> }
  if @asking == :for_sheet { <SheetsDialog on.close={@asking = none}/> }
}

// The page's name is in the same hand as its samples.
view Wordmark() {
  live name = sample.generate(Recipe { lines: ["Stroke Critique"], writer: :master, seed: 0 })

  <svg viewBox="3200 500 11800 3000" role="img" aria-label="Stroke Critique">
    <Ink strokes={@name.strokes}/>
  </svg>
}
