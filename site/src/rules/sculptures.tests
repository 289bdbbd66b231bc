import ./helpers { pour_of, single }
import ./pour { Wax }
import ./proposals { propose }

fn survey(pour: Pour) -> List<Sculpture> {
  gauge = Gauge { multiple: 10.00, tolerance: 50 }
  sculptures(pour, gauge, propose(pour, gauge))
}

test "a sculpture is ready once every part is confirmed sound, and no sooner" {
  var pour = pour_of([("A1", 100), ("A2", 300)], [("A1", 1000), ("A2", 2400)])
  expect survey(pour)[0].parts.map(part => part.standing) == [:proposed, :suspect]
  pour.confirm(single(0, 0), :sound)
  expect survey(pour)[0].readiness == :still_to_confirm
  pour.confirm(single(1, 1), :short)
  expect survey(pour)[0].readiness == :needs_wax
  pour.unmatch(1)
  pour.confirm(single(1, 1), :sound)
  expect survey(pour)[0].readiness == :ready
}

test "a wax with no casting has to be made again, but one in a tie may not" {
  found = survey(pour_of([("", 100), ("", 100), ("", 900)], [("", 1000)]))[0]
  expect found.parts.map(part => part.standing) == [:tied, :tied, :missing]
  expect found.readiness == :needs_wax
}

test "a sculpture's parts may be scattered, and its name written in any case" {
  waxes =
    ["Hare", "Urn", "HARE"].map(sculpture => Wax { mark: "", sculpture, section: "", weight: 1 })
  found = survey(Pour(waxes, []))
  expect found.map(it => it.name) == ["Hare", "Urn"]
  expect found[0].parts.map(part => part.wax) == [0, 2]
}

test "a section counts once, by its newest wax" {
  var pour = pour_of([("A1", 100), ("A2", 300)], [("A1", 700), ("", 5)])
  pour.confirm(single(0, 0), :short)
  pour.record_fresh_wax(0, 112_000)
  expect survey(pour)[0].parts
    == [Part { wax: 2, standing: :awaited }, Part { wax: 1, standing: :missing }]
  expect survey(pour)[0].readiness == :needs_wax
  pour.confirm(single(1, 1), :sound)
  expect survey(pour)[0].readiness == :waiting_for_recast
  pour.unmatch(0)
  pour.confirm(single(0, 2), :sound)
  expect survey(pour)[0].readiness == :ready
}
