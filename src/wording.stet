// How the broker's data is written in replies. A value is always one word, after its label.
import ./alerts { Alert, Refusal }
import ./audit { Check, Sums }
import ./declarations { Declaration }
import ./evidence { Entry, Report }
import ./findings { Finding }
import ./names { Name }
import ./results { Total }
import ./slips { Slip }
import ./state { Bulletin, Contest, Headline }
import ./tally { Tally }

pub fn tally(figures: Tally, columns: [Name]) -> Text {
  labeled(columns, column => figures.parts[column], figures.total)
}

pub fn total(region: Name, sum: Total, columns: [Name]) -> Text {
  "region={region} stations={sum.stations} : {summed(sum, columns)}"
}

fn summed(sum: Total, columns: [Name]) -> Text {
  labeled(columns, column => sum.parts[column], sum.total)
}

fn labeled(columns: [Name], part: fn(Size) -> Int, sum: Int) -> Text {
  var text = ""
  for index, column in columns { text.add("{column}={part(index)} ") }
  "{text}total={sum}"
}

pub fn entry(number: Int, filed: Entry, columns: [Name]) -> Text {
  stands = if filed.is_struck { "struck" } else { yes_or_no(not filed.is_retracted) }
  "report={number} stands={stands} voice={filed.voice} {report(filed.report, columns)}"
}

fn report(sent: Report, columns: [Name]) -> Text {
  "observer={sent.observer} team={sent.team} source={sent.source} : {tally(sent.tally, columns)}"
}

// This uses only the parts of an entry that never change, so an alert always reads the same.
pub fn alert(news: Alert, entries: [Entry], columns: [Name]) -> Text {
  sent = entries[news.report - 1].report
  station = "station={news.station} status={news.status.name}"
  subject = "report={news.report} {report(sent, columns)}"
  match news.cause {
    :unbalanced => "UNBALANCED {station} sum={sent.tally.sum_of_parts()} | {subject}"
    :merged => "MERGED {station} | {subject}"
    :retracted(caller) => "RETRACTED {station} by={caller} | {subject}"
    :struck(checker) => "STRUCK {station} by={checker} | {subject}"
    :disagreement(number) => {
      rival = entries[number - 1].report
      likely = likely_slips(sent.tally, rival.tally, columns)
      "DISAGREEMENT {station} slips={likely} | {subject} | report={number} {report(rival, columns)}"
    }
  }
}

pub fn refusal(news: Refusal, columns: [Name]) -> Text {
  station = "station={news.station} status={news.status.name}"
  "REFUSED {station} blocked_by={news.blocked_by} | {report(news.report, columns)}"
}

pub fn finding(news: Finding, columns: [Name]) -> Text {
  match news {
    :raised(found) => {
      likely = likely_slips(found.confirmed, found.declared, columns)
      figures = tallies(found.confirmed, found.declared, columns)
      "MISMATCH station={found.station} version={found.version} slips={likely}{figures}"
    }
    :lapsed(found, reason) =>
      "LAPSED station={found.station} version={found.version} reason={reason.name}"
  }
}

fn likely_slips(one: Tally, other: Tally, columns: [Name]) -> Text {
  slips.between(one, other).map(each => slip(each, columns)).join(",")
}

fn slip(found: Slip, columns: [Name]) -> Text {
  match found {
    :swapped_columns(first, second) =>
      "swapped_columns:{label(first, columns)}/{label(second, columns)}"
    :miscopied(figure, how) => "{how.name}:{label(figure, columns)}"
  }
}

fn label(figure: Size, columns: [Name]) -> Str {
  if figure == columns.size { "total" } else { columns[figure] }
}

pub fn bulletin(region: Name, news: Bulletin, columns: [Name]) -> Text {
  station = "station={news.station} : {tally(news.tally, columns)}"
  "{headline(news.headline)} {station} | {total(region, news.total, columns)}"
}

table headline(news: Headline) -> Str {
  :confirmed => "CONFIRMED"
  :disputed  => "DISPUTED"
  :withdrawn => "WITHDRAWN"
}

pub fn contest(news: Contest, columns: [Name]) -> Text {
  "CONTESTED station={news.station} : {tally(news.tally, columns)}"
}

pub fn declaration(version: Int, sent: Declaration, columns: [Name]) -> Text {
  figures = if sent.tally is some(declared) { tally(declared, columns) } else { "none" }
  "version={version} by={sent.checker} : {figures}"
}

// `counts` has the number of the region's stations with each check.
pub fn summary(region: Name, counts: [(Check, Int)], sums: Sums, columns: [Name]) -> Text {
  all = counts.sum(((_, count)) => count)
  by_check = counts.map(((check, count)) => "{check.name}={count}").join(" ")
  confirmed = summed(sums.confirmed, columns)
  declared = summed(sums.declared, columns)
  "region={region} all={all} {by_check} | confirmed : {confirmed} | declared : {declared}"
}

// Whichever of its two tallies a station has, each after a bar.
pub fn tallies(confirmed: Tally?, declared: Tally?, columns: [Name]) -> Text {
  var text = ""
  if confirmed is some(figures) { text.add(" | confirmed : {tally(figures, columns)}") }
  if declared is some(figures) { text.add(" | declared : {tally(figures, columns)}") }
  text
}

pub fn yes_or_no(is_true: Bool) -> Str {
  if is_true { "yes" } else { "no" }
}
