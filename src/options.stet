// The command line. The comments in Options are what `--help` prints.
import cli
import ./geo { Meters }
import ./sightings { Reach }

// Adds a case number to each pothole report, so that reports of the same hole share one.
pub data Options {
  file: cli.FileOrDash?,               // JSON lines in time order, or else standard input
  max_radius: Meters = 50.0,           // how far a case may reach from its first location
  tolerance: Meters = 5.0,             // how far apart two exact reports of one hole may be
  default_uncertainty: Meters = 10.0,  // for a line that gives none
  patch_days: u16 = 30,                // how long after a repair a report may be a failed patch
  work_list: Bool,                     // list the stops that crews should make, and stamp nothing
}

Options is cli.Cli {
  file as "FILE",
  max_radius as "--max-radius METERS",
  tolerance as "--tolerance METERS",
  default_uncertainty as "--default-uncertainty METERS",
  patch_days as "--patch-days DAYS",
  work_list as "--work-list"
}

pub fn Options.reach(self) -> Reach {
  Reach { max_radius: geo.length(@max_radius), tolerance: geo.length(@tolerance) }
}

pub fn Options.patch_window(self) -> Duration { 24h * @patch_days }
