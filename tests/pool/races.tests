// Several pools and several callers act on one queue at once. The tests know nothing of how the
// queue works, and only look at what its user cares about: that the world ends up as it should be.
import cores
import sim
import tasks
import ../../pool
import ../../test/stopping { stop_after }
import ../../workqueue { Backoff, Outcome, Run }

type Name = a | b | c
type Gate = left | right

locked port Jobs = pool.SharedQueue<Name, Gate>

locked port World = Things {
  change,
  open,
  enter,
  leave,
  apply,
  is_up_to_date,
  overlaps,
  note_failure,
  has_failed_twice,
}

// Each name has a version that's wanted and one that's applied. It's blocked until its gate opens.
type Things {
  wanted: Map<Name, Int> = Map(),
  applied: Map<Name, Int> = Map(),
  open_gates: Set<Gate> = Set(),
  in_hand: Set<Name> = Set(),
  overlap_count: Int = 0,
  failure_counts: Map<Name, Int> = Map(),
}

fn gate_of(name: Name) -> Gate {
  if name is :a { :left } else { :right }
}

fn Things.change(edit self, name: Name) { @wanted.increment(name) }

fn Things.open(edit self, gate: Gate) { @open_gates.add(gate) }

// Returns the version to apply, or none if the name is blocked.
fn Things.enter(edit self, name: Name) -> Int? {
  if not @in_hand.add(name) { @overlap_count += 1 }
  if @open_gates.has(gate_of(name)) { @wanted[name] } else { none }
}

fn Things.leave(edit self, name: Name) { @in_hand.swap_remove(name) }

fn Things.apply(edit self, name: Name, version: Int) { @applied[name] = version }

fn Things.is_up_to_date(self) -> Bool { @applied == @wanted }

fn Things.overlaps(self) -> Int { @overlap_count }

fn Things.note_failure(edit self, name: Name) { @failure_counts.increment(name) }

fn Things.has_failed_twice(self) -> Bool { @failure_counts.any((_, count) => count > 1) }

with Jobs = pool.new<Name, Gate>(retry_after_panic: 0s), World = Things {}

fn dawdle() { _ = tasks.sleep(Sim.below(3) * 1ms) }

// A name is in hand until its run's cleanup has ended, which takes a while even after a stop.
unique type InHand { name: Name } cleanup let_go(name)

fn let_go(name: Name) {
  dawdle()
  World.leave(name)
}

// It looks at the world and then waits, so its answer is often out of date.
fn reconcile(run: Run<Name, Gate>) -> Outcome<Gate> {
  version = World.enter(run.key)
  _in_hand = InHand { name: run.key }
  dawdle()
  match version {
    none if run.failure_count < 2 and Sim.below(2) == 0 => :failed("shut", [gate_of(run.key)])
    none => :park([gate_of(run.key)])
    some(_) if run.reason is :marked and Sim.below(3) == 0 => :later(2ms)
    some(_) if run.failure_count < 2 and Sim.below(3) == 0 => :failed("timeout", [])
    some(seen) => {
      World.apply(run.key, seen)
      :done
    }
  }
}

fn change_things() {
  for _ in 0..3 {
    dawdle()
    name = Name.all[Sim.below(3)]
    World.change(name)
    Jobs.mark(name)
  }
}

// Each gate is reported only once, so a missed event would leave its keys parked for good.
fn open_gate(gate: Gate) {
  for _ in 0..Sim.below(4) { dawdle() }
  World.open(gate)
  Jobs.report(gate)
}

fn act_and_close() {
  tasks.each_index(4, n => if n < 2 { change_things() } else { open_gate(Gate.all[n - 2]) })
  expect pool.wait_until_settled(Jobs, timeout: 1h)
  Jobs.close()
}

fn play_role(role: Int) {
  if role == 0 { act_and_close() } else { pool.serve(Jobs, 2, reconcile) }
}

fn expect_converged() {
  expect World.overlaps() == 0
  expect World.is_up_to_date()
  expect Jobs.explain_all().is_empty()
}

test "every change is applied, in any order of tasks" {
  simulate(only: [], () => tasks.each_index(3, play_role))
  expect_converged()
}

test "every change is applied, in any order of cores" {
  simulate(only: [], () => cores.each(3, play_role))
  expect_converged()
}

// Does the work until it's canceled, or stopped by a panic beside it.
fn briefly(work: concurrent fn()) {
  if Sim.below(3) == 0 {
    _ = tasks.within(Sim.below(6) * 1ms, work)
  } else {
    stop_after(() => for _ in 0..3 { dawdle() }, work)
  }
}

fn serve_or_wait() {
  if Sim.below(4) == 0 { _ = pool.wait_until_settled(Jobs) } else { pool.serve(Jobs, 2, reconcile) }
}

// Only one pool lasts, so it has to hear of every key that the others leave behind.
fn play_role_among_stops(role: Int) {
  if role < 2 {
    play_role(role)
  } else {
    for _ in 0..2 { briefly(serve_or_wait) }
  }
}

test "every change is applied though pools are stopped, in any order of tasks" {
  sim.allow_panics(4)
  simulate(only: [], () => tasks.each_index(4, play_role_among_stops))
  expect_converged()
}

test "every change is applied though pools are stopped, in any order of cores" {
  sim.allow_panics(4)
  simulate(only: [], () => cores.each(4, play_role_among_stops))
  expect_converged()
}

// Fails while its gate is shut, and marks its own key as if it had written down the error. Only the
// left gate has an event.
fn fail_while_shut(run: Run<Name, Gate>) -> Outcome<Gate> {
  version = World.enter(run.key)
  _in_hand = InHand { name: run.key }
  dawdle()
  if version is some(seen) {
    World.apply(run.key, seen)
    return :done
  }

  World.note_failure(run.key)
  Jobs.mark(run.key)
  :failed("shut", if gate_of(run.key) is :left { [:left] } else { [] })
}

fn mend_and_close() {
  _ = tasks.all(
    change_things,
    change_things,
    () => open_gate(:left),
    () => {
      for _ in 0..Sim.below(4) { dawdle() }
      World.open(:right)
      for name in [Name.b, Name.c] {
        World.change(name)
        Jobs.retry_now(name)
      }
    },
  )

  expect pool.wait_until_settled(Jobs, timeout: 1h)
  Jobs.close()
}

fn play_role_among_failures(role: Int) {
  if role == 0 { mend_and_close() } else { pool.serve(Jobs, 2, fail_while_shut) }
}

// No wait ends by itself in time. So a missed event or retry would keep the queue from settling,
// and a key could only fail twice if a mark had ended its wait.
test "a failed key waits for its event or its retry and misses neither, in any order" {
  uses_cores = each(false, true)
  with Jobs = pool.new<Name, Gate>(backoff: Backoff(first: 24h, longest: 24h)) {
    simulate(only: [], () => {
      if uses_cores {
        cores.each(3, play_role_among_failures)
      } else {
        tasks.each_index(3, play_role_among_failures)
      }
    })

    expect_converged()
    expect not World.has_failed_twice()
  }
}

// Name a never works, b only works once it's been made afresh, and c just waits for its gate.
fn fail_until_replaced(run: Run<Name, Gate>) -> Outcome<Gate> {
  version = World.enter(run.key)
  _in_hand = InHand { name: run.key }
  dawdle()
  if version is some(seen) and run.failure_count == 0 {
    World.apply(run.key, seen)
    return :done
  }

  match run.key {
    :a if Sim.below(2) == 0 => :park([])
    :a | :b => :failed("broken", [])
    :c => :park([:right])
  }
}

fn try_and_forget(name: Name) {
  for _ in 0..=Sim.below(3) {
    Jobs.retry_now(name)
    dawdle()
  }

  Jobs.forget(name)
}

fn replace_and_close() {
  for name in [Name.b, Name.c] { World.change(name) }
  _ = tasks.all(
    () => try_and_forget(:a),
    () => {
      try_and_forget(:b)
      World.open(:right)
      World.change(:b)
      Jobs.mark(:b)
      Jobs.report(:right)
    },
    () => Jobs.mark(:c),
  )

  expect pool.wait_until_settled(Jobs, timeout: 1h)
  Jobs.close()
}

fn play_role_among_forgettings(role: Int) {
  match role {
    0 => replace_and_close()
    1 => pool.serve(Jobs, 2, fail_until_replaced)
    else => for _ in 0..2 { briefly(() => pool.serve(Jobs, 2, fail_until_replaced)) }
  }
}

// No wait ends by itself in time. So a key that outlived its forgetting, or that passed its
// failures on, would be left in the queue.
test "a forgotten key is gone or starts afresh though pools are stopped, in any order" {
  sim.allow_panics(4)
  uses_cores = each(false, true)
  with Jobs = pool.new<Name, Gate>(5ms, Backoff(first: 24h, longest: 24h)) {
    simulate(only: [], () => {
      if uses_cores {
        cores.each(4, play_role_among_forgettings)
      } else {
        tasks.each_index(4, play_role_among_forgettings)
      }
    })

    expect_converged()
  }
}
