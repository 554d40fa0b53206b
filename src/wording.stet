// How the broker's data is written in replies. A value is always one word, after its label.
import ./evidence { Entry }
import ./names { Name }
import ./tally { Tally }

pub fn tally(figures: Tally, columns: [Name]) -> Text {
  var text = ""
  for index, column in columns { text.add("{column}={figures.parts[index]} ") }
  "{text}total={figures.total}"
}

pub fn entry(number: Int, filed: Entry, columns: [Name]) -> Text {
  report = filed.report
  origin = "observer={report.observer} team={report.team} source={report.source}"
  "report={number} voice={filed.voice} {origin} : {tally(report.tally, columns)}"
}

pub fn yes_or_no(is_true: Bool) -> Str {
  if is_true { "yes" } else { "no" }
}
