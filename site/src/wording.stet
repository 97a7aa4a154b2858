// Phrases that several views share.
import time

pub fn counted(count: Int, noun: Str) -> Text {
  "{count.with_commas()} {noun}{if count == 1 { "" } else { "s" }}"
}

pub fn files_and_components(files: Int, components: [Text]) -> Text {
  named: Text = match components {
    [] => return counted(files, "file")
    [only] => "the {only} component"
    else => "{components.size} components"
  }

  if files == 0 { named } else { "{counted(files, "file")} and {named}" }
}

pub fn how_long_ago(day: time.Date, today: time.Date) -> Text {
  match time.days_between(day, today) {
    0 => "today"
    1 => "yesterday"
    days if days > 1 => "{days.with_commas()} days ago"
    else => "on {day}"
  }
}

expect counted(1, "file") == "1 file"
expect counted(1200, "line") == "1,200 lines"
