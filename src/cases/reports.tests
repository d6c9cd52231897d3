// Gets the reports that the cases in this folder check, from the real command.
import server/scenarios { CommandResult, run_command, write_file }
import ../picture { Picture }
import ../samples
import ./swatches { row }

// What `inspect` printed.
pub data Report { text: Text }

pub fn Report.up_to_legend(self) -> Str { @text.cut_text("\n\nIn map.png").0 }

// The part from the counts of tiles to the last region.
pub fn Report.findings(self) -> Str {
  @up_to_legend().cut_text("\n\n").1 else panic("a report has paragraphs")
}

// Runs `inspect`, which has to succeed.
pub fn inspect_with(arguments: Str, input: [u8] = []) -> Report {
  result = run_command("inspect {arguments}", input: input)
  expect result == CommandResult { stdout: result.stdout }
  Report { text: result.stdout }
}

// Inspects a PGM file that has these swatches side by side.
pub fn inspect_row(tiles: List<Picture>, options: Str = "") -> Report {
  write_file("in.pgm", samples.netpbm(row(tiles)))
  inspect_with("in.pgm --out out {options}")
}
