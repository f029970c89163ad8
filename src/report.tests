import ./search

fn report_for(needs: [Text], patterns: [Text]) -> Text {
  request = Request.parse(needs, patterns)
  report(request, search.solve(request.problem(), () => false))
}

test "the report shows the starts, and where the spare cover falls" {
  expected = """
    3 officers: the minimum, proved by counting.
    If officers came in fractions, it would take 3.

    Pattern  Officers  Days (X is on duty)
    P1              3  XX...

    Day    Start P1  On duty  Need  Spare
    1 Mon         0        3     3      0
    2 Tue         0        0     0      0
    3 Wed         0        0     0      0
    4 Thu         0        0     0      0
    5 Fri         3        3     3      0
    Total         3        6     6      0
    """
  expect report_for(["Mon=3", "Tue=0", "Wed=0", "Thu=0", "Fri=3"], ["2on3off"])
    .starts_with(expected)
  expect report_for(["3", "1"], ["X"]).contains("\n2                      3     1      2\n")
}
