// Why a request was rejected. The client gets "ERR", the case's name and its advice.
pub table Rejection | advice: Str {
  unknown_command   | "there's no such command"
  bad_arguments     | "that's the wrong number of words for this command"
  bad_name          | "a name is 1 to 64 letters, digits, hyphens, underscores or dots"
  bad_figures       | "give each column and the total once, as in total=218"
  bad_count         | "a count is a whole number from 0 to 999999999"
  over_quota        | "your team has sent as many reports as it may"
  station_full      | "that station has as many reports as it can hold"
  no_such_station   | "that station isn't in this election"
}
