// The sheet that's on the desk at a first visit.
import ../rules/ink { Span }
import ../rules/sheet { Part, Remark, Sheet }
import ./sample { Recipe }

pub const title = "Example: the Linden envelope"

pub fn marked_sheet() -> Sheet {
  lines: List<Text> = ["Miss Ada Linden", "14 Fountain Hill", "Lymington"]
  var sheet = sample.generate(Recipe { lines, writer: :improving, seed: 7 })
  sheet.add_remark(Remark {
    id: "oval",
    span: nth(sheet, :oval, 2),
    text: "Lovely. Make every oval like this one.",
  })

  sheet.add_remark(Remark {
    id: "join",
    span: nth(sheet, :join, 20),
    text: "Keep every hairline as light as this.",
  })

  sheet
}

fn nth(sheet: Sheet, part: Part, position: Size) -> Span {
  sheet.marks.labels.filter(label => label.part == part)[position].span
}
