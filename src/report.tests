import ./helpers { drawn }

test "an arc says when it goes over the top" {
  expect arc_text(40, 20, 60) == "40 to 60"
  expect arc_text(40, 21, 60) == "40 over top to 1"
  expect arc_text(0, 60, 60) == "all the way"
}

test "a healthy pipe has nothing to list" {
  expect text(Mosaic([drawn(["999999"], along: -4)]), 5.00, ["a"]) == """
    Joined 1 scan of a pipe 60 mm around, from -4 to 6 mm along.
    Lengths are in mm and areas in mm2. Around runs clockwise from the top.

    Patches thinner than 5.00 mm: 0

    Areas that need another scan: 0

    """
}

test "a scan that never made contact isn't reported as healthy" {
  expect text(Mosaic([drawn(["xxxxxx"])]), 5.00, ["a"]).ends_with("""
    Areas that need another scan: 1
    Rescan  Reason        Along    Around       Length  Width  Area  Scans
    R1      lost contact  0 to 10  all the way      10     60   600  a

    """)
}

test "the thinnest patch comes first" {
  expect text(Mosaic([drawn(["999999", "949399", "999999"])]), 5.00, ["a"]).contains("""
    Patch  Thinnest  At      Along     Around    Length  Width  Area  Edge    Scans
    P1         3.00  10, 30  10 to 20  30 to 40      10     10   100  closed  a
    P2         4.00  10, 10  10 to 20  10 to 20      10     10   100  closed  a

    Areas
    """)
}
