// The CSV files that the screens offer.
import browser
import ../rules/report { Report }
import ../rules/roster { Roster }
import ../rules/spreadsheet { babies_to_csv, to_csv }

pub fn download_trials(reports: [Report], name: Str) {
  Files.download(File([to_csv(reports)], "{name} trials.csv"))
}

pub fn download_babies(roster: Roster, name: Str) {
  Files.download(File([babies_to_csv(roster)], "{name} babies.csv"))
}
