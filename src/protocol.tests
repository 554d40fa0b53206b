import ./samples { report_by }
import ./wording

const columns: List<Name> = ["red", "blue"]

fn parse_report(figures: Str) -> Request { parse("REPORT v1 ama a p1 {figures}", columns) }

test "the same report can be spelled in several ways" {
  line = each(
    "REPORT v1 ama a p1 red=120 blue=98 total=218",
    "report V1 Ama A P1 TOTAL=218 Blue=098 red=120",
    "  REPORT\tv1  ama a p1 red=120 blue=98 total=218 ",
  )
  expect parse(line, columns) == :report("v1", report_by("ama", "a", "p1"))
}

test "each column and the total have to be given once" {
  figures = each(
    "",
    "1 2 3",
    "red=1 blue=2",
    "red=1 red=2 total=3",
    "red=1 green=2 total=3",
    "red=1 blue=2 total=3 total=4",
  )
  expect parse_report(figures) fails :bad_figures
}

test "a count is a whole number of at most nine digits" {
  count = each("", "-1", "+1", "1.5", "1,000", "1=1", "1000000000", "99999999999999999999")
  expect parse_report("red={count} blue=0 total=0") fails :bad_number
}

test "figures read back as they're written" (red: Count, blue: Count, total: Count) {
  figures = Tally { parts: [red, blue], total }
  expect parse_report(wording.tally(figures, columns))
    == :report("v1", report_by("ama", "a", "p1", figures))
}

expect parse("REPORT v1 ama a", columns) fails :bad_arguments
expect parse("REPORT v1 ama a red=1 blue=2 total=3", columns) fails :bad_name
expect parse("strike V1 4", columns) == :strike("v1", 4)
expect parse(each("STRIKE v1", "STRIKE v1 4 5"), columns) fails :bad_arguments
expect parse("STRIKE v1 -4", columns) fails :bad_number
expect parse([0xff], columns) fails :unknown_command

expect parse("declare V1 2 None", columns) == :declare("v1", 2, none)

expect parse("DECLARE v1 1 total=9 red=1 blue=2", columns)
  == :declare("v1", 1, Tally { parts: [1, 2], total: 9 })

expect parse(
  "DECLARE v1 1 {each("", "red=1", "none none", "none red=1 blue=2 total=3")}",
  columns,
) fails :bad_figures

expect parse(each("DECLARE v1 none", "DECLARE v1 -1 none"), columns) fails :bad_number
expect parse(each("DECLARE v1", "HISTORY", "HISTORY v1 1"), columns) fails :bad_arguments

expect parse("list Volta Differs D1", columns) == :list("volta", :differs, "d1")
expect parse("LIST volta late", columns) fails :bad_check
expect parse("LIST volta differs a=b", columns) fails :bad_name

expect parse(
  each("AUDIT", "AUDIT volta oti", "LIST volta", "LIST volta differs a b"),
  columns,
) fails :bad_arguments
