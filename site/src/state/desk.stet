// The sheet that's open, and all that can be done to it.
import ../rules/ink { Stroke }
import ../rules/ruling { Standard }
import ../rules/sheet { Sheet }

pub var sheet = Sheet()

pub fn write(stroke: Stroke) { @sheet.write(stroke) }

pub fn take_back_stroke() { @sheet.take_back_stroke() }

pub fn set_standard(standard: Standard) { @sheet.standard = standard }
