import ./entries { entries }
import ./gauge { Settings, learn }
import ./helpers { pour_of, single, with_castings }
import ./pour { Verdict, positions }
import ./proposals { propose }
import ./relist { relist }
import ./sculptures { sculptures }

// A plain model of the ticket, in which each section is a stack of waxes.
data Attempt {
  grams: Int,
  castings_before: Int = 0,
  is_ticked: Bool = false,
  never_came_out: Bool = false,
  matched: (Int, Verdict)? = none,
}

type Line = Int where 0 <= it <= 2
type OnBench = Int where 0 <= it <= 4
type Grams = Int where 90 <= it <= 130

type Step =
  | record(Line, Grams)
  | tick(Line, Bool)
  | never_came_out(Line)
  | take_back(Line)
  | confirm(Line, OnBench, Verdict)
  | unmatch(OnBench)
  | add_casting(Grams)
  | move_first_line_down

fn is_awaited(stack: [Attempt]) -> Bool {
  stack is [_, .., newest] and newest.matched is none and not newest.never_came_out
}

fn step_model(edit stacks: List<List<Attempt>>, step: Step, castings: Int) {
  match step {
    :record(line, grams) => {
      is_sound = stacks[line].last()?.matched is some((_, :sound))
      if not is_sound and not is_awaited(stacks[line]) {
        stacks[line].push(Attempt { grams, castings_before: castings })
      }
    }
    :tick(line, is_ticked) => stacks[line][stacks[line].size - 1].is_ticked = is_ticked
    :never_came_out(line) => if is_awaited(stacks[line]) {
      stacks[line][stacks[line].size - 1].never_came_out = true
    }
    :take_back(line) => if stacks[line] is [_, .., Attempt { matched: none, .. }] {
      _ = stacks[line].pop()
    }
    :confirm(line, casting, verdict) => {
      is_used = stacks.any(stack => stack.any(it => it.matched is some((at, _)) and at == casting))
      edit newest = stacks[line][stacks[line].size - 1]
      if casting < castings and not is_used and newest.matched is none {
        newest.matched = (casting, verdict)
      }
    }
    :unmatch(casting) => for edit stack in stacks {
      for edit it in stack {
        if it.matched is some((at, _)) and at == casting { it.matched = none }
      }
    }
    :add_casting(_) => {}
    :move_first_line_down => stacks = stacks[1..] + stacks[..1]
  }
}

fn step_pour(edit pour: Pour, step: Step) {
  match step {
    :record(line, grams) => pour.record_fresh_wax(pour.newest_wax(line), grams * 1000)
    :tick(line, is_ticked) => pour.set_ticked(pour.newest_wax(line), is_ticked)
    :never_came_out(line) => pour.say_never_came_out(pour.newest_wax(line))
    :take_back(line) => pour.take_back(pour.newest_wax(line))
    :confirm(line, casting, verdict) =>
      pour.confirm(single(casting, pour.newest_wax(line)), verdict)
    :unmatch(casting) => pour.unmatch(casting)
    :add_casting(grams) => pour = with_castings(pour, [("", 10 * grams)])
    :move_first_line_down =>
      pour = relist(pour, pour.lines()[1..] + pour.lines()[..1], pour.castings)
  }
}

fn as_attempt(pour: Pour, wax: Int) -> Attempt {
  made = pour.matches.first_where(it => it.pairing.has_wax(wax))
  Attempt {
    grams: pour.waxes[wax].weight / 1000,
    castings_before: positions(pour.castings.size).count(it => pour.was_listed_before(it, wax)),
    is_ticked: pour.ticked.has(wax),
    never_came_out: pour.never_came_out(wax),
    matched: made.map(it => (it.pairing.casting, it.verdict)),
  }
}

test "after any steps, each section is ordered and welded by its newest wax alone" (
  steps: [Step; 16],
) {
  var pour = pour_of([("A1", 100), ("A2", 101), ("A3", 300)], [("A1", 700)])
  var stacks: List<List<Attempt>> = [
    [Attempt { grams: 100 }],
    [Attempt { grams: 101 }],
    [Attempt { grams: 300 }],
  ]
  for step in steps {
    step_model(edit stacks, step, pour.castings.size)
    step_pour(edit pour, step)
    expect_as_modeled(pour, stacks)
  }
}

fn expect_as_modeled(pour: Pour, stacks: [List<Attempt>]) {
  gauge = learn(pour, Settings {})
  proposals = propose(pour, gauge)
  offers = (proposals.clear + proposals.tied).map(it => it.pairing)
  found = sculptures(pour, gauge, proposals)
  order = order_for(pour, found, entries(pour, proposals))
  expect (found[0].readiness == :ready) == stacks.all(it => it.last()?.matched is some((_, :sound)))

  for line, stack in stacks {
    waxes = positions(pour.waxes.size).filter(it => pour.line_of(it) == line)
    expect waxes.map(wax => as_attempt(pour, wax)) == stack
    (wax, newest) = (waxes[waxes.size - 1], stack[stack.size - 1])
    expect found[0].parts[line].wax == wax and pour.wax_number(wax) == stack.size

    own = offers.filter(offer => waxes.any(it => offer.has_wax(it)))
    expect own.all(it => it.has_wax(wax) and it.casting >= newest.castings_before)

    is_needed = if newest.matched is some((_, verdict)) {
      verdict == :short
    } else {
      own.is_empty() and not is_awaited(stack)
    }

    expect order.definite.count(it => waxes.has(it.wax)) == Int(is_needed and not newest.is_ticked)
    expect (order.already_ordered + order.to_cancel).count(it => waxes.has(it.wax))
      == Int(newest.is_ticked)
    if newest.is_ticked or is_awaited(stack) {
      expect not order.shortfalls.any(it => it.waxes.has(wax))
    }
  }
}

test "a casting that's only offered for an awaited wax covers no other in its tie" {
  var pour = pour_of([("", 100), ("", 100), ("", 102)], [])
  pour.record_fresh_wax(2, 102_000)
  pour = with_castings(pour, [("", 1010), ("", 1010)])
  pour.rule_out(single(1, 0))
  pour.rule_out(single(1, 1))
  gauge = learn(pour, Settings {})
  expect order_for(pour, [], entries(pour, propose(pour, gauge))).shortfalls
    == [Shortfall { waxes: [0, 1], at_least: 1 }]
}

type Worn = whole | no_letter | no_digit | blank
type Cluster = List<(Worn, Grams)> where 3 <= it.size <= 5
type Percent = Int where 30 <= it <= 200

// Each section is marked B and its number. There may be a C9 too, which never came out.
test "sections on one gate all wait in its tie and none is ordered, however their marks are worn" (
  sections: Cluster,
  percent: Percent,
  is_one_lost: Bool,
) {
  marks = positions(sections.size).map(at => "B{at}")
  written = positions(sections.size).map(at => match sections[at].0 {
    :whole => "B{at}"
    :no_letter => "?{at}"
    :no_digit => "B?"
    :blank => "?"
  })

  // They differ threefold, so the last can hide in the tolerance of the others.
  grams = positions(sections.size).map(at => sections[at].1 * 3.pow(5 - at))
  waxes = positions(sections.size).map(at => (marks[at][..], grams[at]))
  lost: List<(Str, Int)> = if is_one_lost { [("C9", 500)] } else { [] }
  pour = pour_of(waxes + lost, [(written.join("+"), grams.sum() * percent / 10)])

  gauge = learn(pour, Settings {})
  proposals = propose(pour, gauge)
  found = entries(pour, proposals)
  order = order_for(pour, sculptures(pour, gauge, proposals), found)
  expect found[0].finding is :tied(_)
  expect positions(sections.size).all(wax => found[0].pieces.waxes.has(wax))
  expect order.definite.all(part => part.wax == sections.size)
  expect order.definite.size + order.shortfalls.sum(it => it.at_least) == lost.size
}
