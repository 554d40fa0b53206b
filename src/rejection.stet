// Why a request was rejected. The client gets "ERR", the case's name and its advice.
pub table Rejection | advice: Str {
  unknown_command   | "there's no such command"
  bad_arguments     | "that's the wrong number of words for this command"
  bad_name          | "a name is 1 to 64 letters, digits, hyphens, underscores or dots"
  no_such_station   | "that station isn't in this election"
}
