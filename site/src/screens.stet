// Which of a study's screens is showing.

pub table Screen | label: Str {
  reading        | "Read"
  estimates      | "Estimates"
  compare        | "Compare"
  groups         | "Groups"
  search         | "Search"
  report         | "Report"
}

pub var current = Screen.reading

pub fn show(screen: Screen) { @current = screen }
