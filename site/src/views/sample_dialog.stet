// Asks what a generated sample should say, and how well it should be written.
import widgets/dialog { Dialog }
import ../rules/ruling { Standard }
import ../sample/sample { Recipe, Writer, problem_with }
import ../state/desk
import ./standard { Hand }

const addresses: List<List<Text>> = [
  ["Mr Hugh Milton", "9 Plum Walk", "Ludlow"],
  ["Dr Nina Tandon", "The Old Mill", "Dunmow"],
  ["Lily & Tom Quinn", "27 Mint Lane", "Plymouth"],
  ["Miss Julia Dalton", "Holly Cottage", "Edinburgh"],
]

pub view SampleDialog(on.close) {
  var lines: List<Text> = addresses[Random.below(addresses.size)]
  var writer = Writer.improving
  var hand = Hand.copperplate
  var is_labelled = false

  live is_empty = @lines.all(line => line.is_blank())
  live can_write = not @is_empty and @lines.all(line => problem_with(line) is none)

  fn write() {
    if not @can_write { return }
    standard = Standard { slant_degrees: @hand.slant_degrees }
    seed = Random.below(1_000_000)
    desk.begin_sample(Recipe {
      lines: @lines,
      writer: @writer,
      seed,
      standard,
      is_labelled: @is_labelled,
    })

    on.close()
  }

  <Dialog aria-label="Generate a sample" on.close={on.close()}>
    <form class="stack" on.submit={write()}>
      <h2>"Generate a sample"</h2>
      for i, name in ["Name", "Street", "Town"] key i {
        <label>
          {name}
          <input aria-label={name} autocomplete="off" value={edit @lines[i]}/>
          if problem_with(@lines[i]) is some(problem) {
            <small class="danger" role="alert">{problem}</small>
          }
        </label>
      }
      <div class="pair">
        <label>
          "Written by"
          <select value={edit @writer}>
            for choice in Writer.all { <option value={choice.name}>{choice.title}</option> }
          </select>
        </label>
        <label>
          "Slant"
          <select value={edit @hand}>
            for choice in Hand.all {
              <option value={choice.name}>"{choice.title}, {choice.slant_degrees}°"</option>
            }
          </select>
        </label>
      </div>
      <label>
        <input type="checkbox" checked={edit @is_labelled}/>
        "Label its stems, ovals and joins for me"
      </label>
      <footer>
        <button type="button" on.click={on.close()}>"Cancel"</button>
        <button class="primary" disabled={not @can_write}>"Write it"</button>
      </footer>
    </form>
  </Dialog>
}

expect addresses.all(lines => lines.all(line => problem_with(line) is none))
