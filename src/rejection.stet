// Why a request was rejected.
pub table Rejection | advice: Str {
  not_signed_in     | "the first line has to be AUTH and your token"
  bad_token         | "that token isn't known"
  forbidden         | "your token doesn't allow that"
  busy              | "connect again later"
  too_long          | "a line may have 4096 bytes"
  try_again         | "that may not have been saved, and it's safe to send again"
  unknown_command   | "there's no such command"
  bad_arguments     | "that's the wrong number of words for this command"
  bad_name          | "a name is 1 to 64 letters, digits, hyphens, underscores or dots"
  bad_figures       | "give each column and the total once, as in total=218"
  bad_number        | "a number has only digits, and is at most 999999999"
  bad_check         | "a check is matches, differs, unverified, undeclared or waiting"
  over_quota        | "your team has sent as many reports as it may"
  station_full      | "that station has as many reports as it can hold"
  retracted         | "those figures from that source were retracted, so they need a new source"
  wrong_version     | "that isn't the next version, or one on file with those figures"
  too_many_versions | "that station has as many versions as it can hold"
  no_such_notice    | "your feed hasn't reached that number, so start again with FOLLOW 0"
  no_such_report    | "that station has no report with that number"
  no_such_region    | "that region isn't in this election"
  no_such_station   | "that station isn't in this election"
}

pub fn Rejection.reply(self) -> Text {
  claim result.starts_with("ERR ")

  // A station is full in two ways, which differ only in their advice.
  reason = if self is :too_many_versions { Rejection.station_full } else { self }
  "ERR {reason.name} {@advice}"
}
