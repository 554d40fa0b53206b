// How the broker's data is written in replies. A value is always one word, after its label.
import ./evidence { Entry }
import ./names { Name }
import ./results { Total }
import ./state { Bulletin }
import ./tally { Tally }
import ./verdict { Status }

pub fn tally(figures: Tally, columns: [Name]) -> Text {
  labeled(columns, column => figures.parts[column], figures.total)
}

pub fn total(region: Name, sum: Total, columns: [Name]) -> Text {
  figures = labeled(columns, column => sum.parts[column], sum.total)
  "region={region} stations={sum.stations} : {figures}"
}

fn labeled(columns: [Name], part: fn(Size) -> Int, sum: Int) -> Text {
  var text = ""
  for index, column in columns { text.add("{column}={part(index)} ") }
  "{text}total={sum}"
}

pub fn entry(number: Int, filed: Entry, columns: [Name]) -> Text {
  report = filed.report
  origin = "observer={report.observer} team={report.team} source={report.source}"
  stands = yes_or_no(not filed.is_retracted)
  "report={number} stands={stands} voice={filed.voice} {origin} : {tally(report.tally, columns)}"
}

pub fn bulletin(region: Name, news: Bulletin, columns: [Name]) -> Text {
  station = "station={news.station} : {tally(news.tally, columns)}"
  "{headline(news.status)} {station} | {total(region, news.total, columns)}"
}

table headline(status: Status) -> Str {
  :confirmed => "CONFIRMED"
  :disputed  => "DISPUTED"
  :pending   => "WITHDRAWN"
}

pub fn yes_or_no(is_true: Bool) -> Str {
  if is_true { "yes" } else { "no" }
}
