import ./helpers { sheet_of, upright }

test "the writer can take a stroke back until the first mark, even if that's removed" {
  var sheet = Sheet()
  sheet.write(upright(1000))
  sheet.write(upright(2000))
  sheet.take_back_stroke()
  sheet.label(Label { span: Span.between(0, 0, 20), part: :stem })
  sheet.restore(Marks {})
  sheet.take_back_stroke()
  sheet.write(upright(3000))
  expect sheet.strokes == [upright(1000)]
}

test "a label replaces one on the same ink, but not a neighbour that it barely overlaps" {
  var sheet = Sheet.sealed([upright(1000)])
  sheet.label(Label { span: Span.between(0, 0, 10), part: :stem })
  sheet.label(Label { span: Span.between(0, 8, 20), part: :join })
  expect sheet.marks.labels.map(label => label.part) == [:stem, :join]
  sheet.label(Label { span: Span.between(0, 2, 5), part: :oval })
  expect sheet.marks.labels.map(label => label.part) == [:join, :oval]
}

test "a remark keeps its points when it's reworded, and when others go" {
  var sheet = sheet_of([(upright(1000), :stem)])
  sheet.add_remark(Remark { id: "a", span: Span.between(0, 0, 3), text: "Heavy" })
  sheet.add_remark(Remark { id: "b", span: Span.between(0, 9, 5), text: "Shaky" })
  sheet.unlabel(Span.between(0, 0, 20))
  sheet.remove_remark("a")
  sheet.reword_remark("b", "Steadier")
  expect sheet.marks.remarks == [Remark { id: "b", span: Span.between(0, 5, 9), text: "Steadier" }]
}

test "a saved sheet reads back, unless it breaks the rules" {
  sheet = sheet_of([(upright(1000), :stem)])
  saved = json.encode(sheet)
  expect json.try_decode<Sheet>(saved) == sheet
  expect json.try_decode<Sheet>(saved.replace(`"last":20`, `"last":21`)) is none
  expect json.try_decode<Sheet>(saved.replace(`"is_sealed":true`, `"is_sealed":false`)) is none
}

test "a saved sheet isn't read if two remarks share an id, or two labels the same ink" {
  var sheet = sheet_of([(upright(1000), :stem), (upright(2000), :oval)])
  sheet.add_remark(Remark { id: "a", span: Span.between(0, 0, 3), text: "Heavy" })
  sheet.add_remark(Remark { id: "b", span: Span.between(0, 5, 9), text: "Shaky" })
  saved = json.encode(sheet)
  expect json.try_decode<Sheet>(saved) == sheet
  expect json.try_decode<Sheet>(saved.replace(`"id":"b"`, `"id":"a"`)) is none
  expect json.try_decode<Sheet>(saved.replace(`"stroke":1`, `"stroke":0`)) is none
}

type Step = Int where 0 <= it < 10

test "any marks of the first version are mended, and lose no remark" (
  drawn: List<(Step, Step, Part)>,
) {
  labels = drawn.map(((first, length, part)) => Label {
    span: Span.between(0, first, first + length + 1),
    part,
  })

  remarks =
    labels.map(label => Remark { id: label.part.name, span: label.span, text: label.part.title })
  marks = Marks.upgrade(MarksV1 { labels, remarks })
  expect marks.are_distinct()
  expect marks.remarks.map(remark => (remark.span, remark.text))
    == remarks.map(remark => (remark.span, remark.text))

  // It has the labels that she'd have been left with, had she put them on one by one.
  var sheet = Sheet.sealed([upright(1000)])
  for label in labels { sheet.label(label) }
  expect marks.labels == sheet.marks.labels
}

test "a saved label has the nearest guides unless it names others that it could aim for" {
  span = `"span":{"stroke":0,"first":0,"last":1}`
  expect json.try_decode<Label>(`{` + span + `,"part":"stem"}`)?.aim == Aim {}
  for (part, aim, is_read) in [
    ("oval", `{"top":"t_line","foot":"descender"}`, true),
    ("stem", `{"top":"base"}`, false),
    ("stem", `{"foot":"waist"}`, false),
    ("join", `{"top":"waist"}`, false),
  ] {
    expect (json.try_decode<Label>("\{{span},\"part\":\"{part}\",\"aim\":{aim}}") is not none)
      == is_read
  }
}

test "a chosen space is saved, and isn't read if it's on no ink or on writing that isn't sealed" {
  var sheet = Sheet.sealed([upright(1000), upright(1400)])
  expect json.try_decode<Sheet>(json.encode(sheet))?.marks == Marks {}
  sheet.choose_space(ChosenSpace {
    line: 0,
    left: Span.between(0, 0, 19),
    right: Span.between(1, 0, 20),
  })

  saved = json.encode(sheet)
  expect json.try_decode<Sheet>(saved) == sheet
  for (was, now) in [
    (`"last":19`, `"last":21`),
    (`"stroke":1`, `"stroke":2`),
    (`"is_sealed":true`, `"is_sealed":false`),
  ] {
    expect json.try_decode<Sheet>(saved.replace(was, now)) is none
  }
}
