// Parses a line into a request. README.md describes the protocol.
import ./audit { Check }
import ./evidence { Report }
import ./names { Name }
import ./rejection { Rejection }
import ./tally { Count, Tally }

pub type Request =
  | report(station: Name, report: Report)
  | retract(station: Name, number: Int)
  | strike(station: Name, number: Int)
  | show(station: Name)
  | total(region: Name)
  | follow(after: Int)
  | declare(station: Name, version: Int, tally: Tally?)
  | history(station: Name)
  | audit(region: Name)
  | list(region: Name, check: Check, after: Name?)

// Returns the token in a connection's first line.
pub fn parse_sign_in(line: [u8]) -> Text {
  match line.utf8_lossy().words().list() {
    [verb, token] if verb.equals_no_case_ascii("AUTH") => token
    else => fail Rejection.not_signed_in
  }
}

pub fn parse(line: [u8], columns: [Name]) -> Request {
  words = line.utf8_lossy().words().list()
  verb = words.first() else fail Rejection.unknown_command
  match (verb.upper_ascii(), words[1..]) {
    ("REPORT", [station, observer, team, source, ..]) => {
      :report(parse_name(station), Report {
        observer: parse_name(observer),
        team: parse_name(team),
        source: parse_name(source),
        tally: parse_tally(words[5..], columns),
      })
    }
    ("RETRACT", [station, number]) => :retract(parse_name(station), parse_number(number))
    ("STRIKE", [station, number]) => :strike(parse_name(station), parse_number(number))
    ("SHOW", [station]) => :show(parse_name(station))
    ("TOTAL", [region]) => :total(parse_name(region))
    ("FOLLOW", [after]) => :follow(parse_number(after))
    ("DECLARE", [station, version, ..]) =>
      :declare(parse_name(station), parse_number(version), parse_declared(words[3..], columns))
    ("HISTORY", [station]) => :history(parse_name(station))
    ("AUDIT", [region]) => :audit(parse_name(region))
    ("LIST", [region, check]) => :list(parse_name(region), parse_check(check), none)
    ("LIST", [region, check, after]) =>
      :list(parse_name(region), parse_check(check), parse_name(after))
    ("REPORT" | "RETRACT" | "STRIKE" | "SHOW" | "TOTAL" | "FOLLOW", _)
      | ("DECLARE" | "HISTORY" | "AUDIT" | "LIST", _) => fail Rejection.bad_arguments
    else => fail Rejection.unknown_command
  }
}

fn parse_name(word: Str) -> Name { names.parse(word) else fail Rejection.bad_name }

fn parse_check(word: Str) -> Check {
  Check.from_name(word.lower_ascii()) else fail Rejection.bad_check
}

fn parse_number(word: Str) -> Count {
  number = word.parse_digits(10) else fail Rejection.bad_number
  Count.of(number) else fail Rejection.bad_number
}

fn parse_declared(words: [Str], columns: [Name]) -> Tally? {
  if words is [word] and word.equals_no_case_ascii("none") { return none }
  parse_tally(words, columns)
}

// Figures are labeled, as in `total=218`, and may come in any order. There are only as many words
// as labels, so if each label is found then none is repeated or unknown.
fn parse_tally(words: [Str], columns: [Name]) -> Tally {
  if words.size != columns.size + 1 { fail Rejection.bad_figures }
  Tally {
    parts: columns.map(column => find_figure(words, column)),
    total: find_figure(words, "total"),
  }
}

fn find_figure(words: [Str], wanted: Str) -> Count {
  for word in words {
    if word.cut('=') is (label, some(digits)) and label.equals_no_case_ascii(wanted) {
      return parse_number(digits)
    }
  }

  fail Rejection.bad_figures
}
