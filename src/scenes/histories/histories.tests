// main.tests' search seldom gets a wire or a swap saved, so these make those on purpose. They take
// the steps of steps.tests. For each, register.tests predicts what the server will do, checks.tests
// compares that with what it does, and endings.tests notes which case that covered.
import random
import /src/main { with_server }
import /src/reattach
import ./checks { check_history }
import ./steps {
  Adapted, Nth, Step, Steps, SwapStep, random_correction, random_step, random_step_near_deletions,
  random_step_near_plugs, swap_to,
}

with main

// It ends with a swap, since only that shows what the other steps have left to report.
test "wires and swaps in any order keep the register whole" (steps: Steps, last: SwapStep) {
  set_time_limit(120s)
  with_server(() => _ = check_history(steps + [:swap(last)]))
}

fn set_of(words: Str) -> Set<Text> { Set.of(words.words().map(word => copy word)) }

// Generated histories are short, so this makes sure that every way for a step to end is compared.
test "a long history meets every refusal, problem and action" {
  set_time_limit(120s)

  // A random choice seldom goes ahead beside other wires. So it opens with one, and swaps back.
  var steps: List<Step> = [swap_to(1, 1, [(2, 0)]), swap_to(1, 0)]

  // Random steps are seldom unsafe. So it then takes a 3.3 V output to 5 V and to another output,
  // first by a choice and then by a new wire.
  steps += [swap_to(1, 2, [(1, 2)]), swap_to(1, 2, [(1, 3)]), :delete(0)]
  steps += [swap_to(2, 2, retired: [1]), :wire(0, 0, 10), :wire(0, 0, 11)]

  var rng = random.new(1)
  for _ in 0..400 { steps.push(random_step(edit rng)) }
  for _ in 0..200 { steps.push(random_step_near_deletions(edit rng)) }
  with_server(() => {
    endings = check_history(steps)
    expect endings.has_all(set_of("same_pin pin_taken different_voltages two_outputs deleted"))
    expect endings.has_all(set_of("already_installed no_such_wire bad_choice chosen retired"))
    expect endings.has_all(set_of("keep repin remake"))
    expect endings.has_all(set_of("reported reported_anyway undone in_use thrown_away"))
    expect set_of("new new_anyway undone_new new_in_unlisted").difference(endings) == Set()
    expect reattach.Problem.all.all(problem => endings.has("swap {problem.name}"))
  })
}

test "a long history meets every way for a plug to go" {
  set_time_limit(120s)

  // A random split seldom has its cable named. So it opens with one that has, and swaps back.
  var steps: List<Step> = [swap_to(1, 3, [(1, 3)], adapted: Adapted { split_cables: [0] })]
  steps.push(swap_to(1, 0, [(3, 1)]))

  // Then a ground leaves the other cable's connector, and comes back to it.
  steps += [swap_to(1, 4, [(2, 3)], adapted: Adapted {}), swap_to(1, 0, [(3, 2)])]

  // Then J1 and J2 trade names, twice more as their pins shift, and once more as GND becomes RTN.
  revisions: List<Nth> = [5, 1, 5]
  for revision in revisions {
    steps.push(swap_to(1, revision, adapted: Adapted { connectors: [(0, 1), (1, 0)] }))
  }

  steps.push(swap_to(1, 4, adapted: Adapted { connectors: [(0, 1), (1, 0)], signals: [(1, 2)] }))

  var rng = random.new(1)
  for _ in 0..200 { steps.push(random_step_near_plugs(edit rng)) }
  with_server(() => {
    endings = check_history(steps)
    expect set_of("no_such_cable split bad_rename renamed_signal").difference(endings) == Set()
    expect set_of("relabel_keep relabel_repin relabel_remake").difference(endings) == Set()
    expect endings.has("swap split_plug") and endings.has("shared_connector")
  })
}

test "a long history meets every way for a correction to go" {
  set_time_limit(120s)
  var rng = random.new(1), steps = List<Step>()
  for _ in 0..100 {
    steps += [random_correction(edit rng), random_step_near_deletions(edit rng)]
  }

  with_server(() => {
    endings = check_history(steps)
    expect set_of("correction_different_voltages correction_two_outputs").difference(endings)
      == Set()
    expect set_of("corrected_wired corrected_deleted undone reported").difference(endings) == Set()
  })
}
