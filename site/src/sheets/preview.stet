// Whether the sheets that have been chosen so far make a trial, and if not, what to do next.
import ./intake { Intake, assemble }
import ./sheet { Sheet }

pub type Preview = incomplete(Text) | faulty(Text) | ready(Intake)

pub fn preview_of(sheets: [Sheet], has_faulty_file: Bool, standard: Str) -> Preview {
  if has_faulty_file {
    return :faulty("Correct or remove the file that can't be read.")
  }

  if sheets.all(sheet => sheet.parentage.is_empty()) {
    return :incomplete("Add the parentage too.")
  }

  if sheets.all(sheet => sheet.measurements.is_empty()) {
    return :incomplete("Add the measurements too.")
  }

  if standard.is_empty() { return :incomplete("Choose the standard variety.") }
  :ready(assemble(sheets, standard) catch e { return :faulty(e.message) })
}
