// How the broker's data is written in replies. A value is always one word, after its label.
import ./evidence { Report }
import ./names { Name }
import ./tally { Tally }

pub fn tally(figures: Tally, columns: [Name]) -> Text {
  var text = ""
  for index, column in columns { text.add("{column}={figures.parts[index]} ") }
  "{text}total={figures.total}"
}

pub fn report(number: Int, filed: Report, columns: [Name]) -> Text {
  origin = "observer={filed.observer} team={filed.team} source={filed.source}"
  "report={number} {origin} : {tally(filed.tally, columns)}"
}

pub fn yes_or_no(is_true: Bool) -> Str {
  if is_true { "yes" } else { "no" }
}
