// What the board does where it could mislead a volunteer. README.md has to warn of each of these.
import ./drill { afternoon_drill }
import ./sample { afternoon, slow_to_gather }

test "open turns straight into CUT OFF when a level gauge goes stale" {
  var drill =
    afternoon_drill(slow_to_gather, "2027-01-07 13:45, G, 2.45\n2027-01-07 14:00, G, 2.45\n")
  drill.wait(25 * 60)
  expect drill.village_rows()
    == ["Ash open Hall", "Elm open Hall", "Oak open Hall", "Yew open Hall"]
  expect drill.warnings().is_empty()

  drill.wait(1)
  expect drill.village_rows() == [
    "Ash CUT OFF STALE",
    "Elm LATE STALE 14:59 Lane Hall",
    "Yew 0:24:58 STALE 14:54 Lane Hall",
    "Oak open Hall",
  ]
  expect drill.warnings().is_empty()
}

test "a high reading that's misdated into the past changes no countdown, and has no warning" {
  var drill = afternoon_drill(slow_to_gather)
  drill.report("2026-01-07 14:05, G, 2.80")
  expect drill.shows("Elm 0:39:59") and drill.warnings().is_empty()

  drill.rewrite(drill.file.replace("2026", "2027"))
  expect drill.village_rows() == ["Elm CUT OFF", "Ash CUT OFF", "Yew CUT OFF", "Oak open Hall"]
  expect drill.warnings().is_empty()
}

test "a new reports file forgets a crest that's on its way" {
  map = slow_to_gather.replace("2.50 m, on G, delay 0", "2.50 m, on G, delay 60")
  crest = "2027-01-07 13:00, G, 2.40\n2027-01-07 13:15, G, 2.90\n2027-01-07 14:00, G, 2.00\n"
  var drill = afternoon_drill(map, crest)
  expect drill.shows("Ash CUT OFF") and drill.warnings().is_empty()

  drill.rewrite("2027-01-07 14:05, G, 1.95\n")
  expect drill.shows("Ash 3:24:59 17:39 Ford Hall") and drill.warnings().is_empty()
}

test "b can make a village LATE, and another b gives its countdown back" {
  var drill = afternoon_drill(slow_to_gather.replace("gathers in 45", "gathers in 82"))
  for (keys, row) in [
    ("", "Elm 0:02:59 15:29 Lane Hall"),
    ("b", "Elm 0:02:59 15:29 Lane Hall Hall"),
    ("b", "Elm LATE 15:24 Bridge School School"),
    ("b", "Elm 0:02:59 15:29 Lane Hall Hall"),
  ] {
    drill.press_on("Elm", keys)
    expect drill.village_rows()[0] == row and drill.warnings().is_empty()
  }
}

test "a lost shelter's mark goes quiet while its name is a junction's" {
  var drill = afternoon_drill(slow_to_gather)
  drill.press("sl")
  drill.restart(0, slow_to_gather.replace("shelter Hall", "junction Hall"))
  expect drill.shelters() == ["School open no limit 0 80"]
  expect drill.shows("Elm 0:34:59 15:24 Bridge School") and drill.warnings().is_empty()

  drill.restart(0, slow_to_gather)
  expect drill.shelters()[0] == "Hall LOST no limit 0 0" and drill.warnings().is_empty()
}
