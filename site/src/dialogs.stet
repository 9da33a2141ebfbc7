// Which dialog is open, if any. sheets.stet draws it.
import ./cast { Who }
import ./game

pub type Sheet = profile(Who) | help | diary | songbook

pub var open_sheet: Sheet? = none

pub fn show(sheet: Sheet?) {
  claim identical(game.tonight, old game.tonight)

  @open_sheet = sheet
}
