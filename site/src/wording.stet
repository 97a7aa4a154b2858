// Phrases that several views share.
import time

pub fn counted(count: Int, noun: Str) -> Text {
  "{count.with_commas()} {noun}{if count == 1 { "" } else { "s" }}"
}

pub fn files_and_components(files: Int, components: [Text]) -> Text {
  match components {
    [] => counted(files, "file")
    [only] => "{counted(files, "file")} and the {only} component"
    else => "{counted(files, "file")} and {components.size} components"
  }
}

pub fn how_long_ago(day: time.Date, today: time.Date) -> Text {
  match time.days_between(day, today) {
    0 => "today"
    1 => "yesterday"
    days if days > 1 => "{days.with_commas()} days ago"
    else => "on {day}"
  }
}

expect counted(1, "file") == "1 file"
expect counted(1200, "line") == "1,200 lines"
