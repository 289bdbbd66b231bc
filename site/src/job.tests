import ./rules/pour { Casting, Pairing }

test "the bench is read with the wax list's marks" {
  job = Job {}.with_lists(Sheet { text: "LFL, Hare, Foreleg, 60" }, Sheet { text: "#2 lfl 600" })
  expect job.pour.castings == [Casting { number: 2, mark: "lfl", weight: 600_000 }]
}

test "a match that was saved while B1.1 counted as B11 is kept when the lists are read again" {
  var job = Job {}.with_lists(
    Sheet { text: "Hare:\nB1.1 Paw 190\nB11 Rump 140" },
    Sheet { text: "#4 B1.1 1400\n\t950" },
  )
  job.pour.confirm(Pairing { casting: 0, wax: 1 }, :sound)
  expect job.with_lists(job.wax_sheet, job.bench_sheet) == job and job.pour.matches.size == 1
}
