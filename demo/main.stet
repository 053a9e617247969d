// Brings up three services. Each is parked until it has what it needs: another service, or a
// certificate that the operator issues later.
import tasks
import ../workqueue { Outcome }
import ../pool

// A kind of event can hold data, so a key only hears of the services that it needs.
type Event = came_up(Text) | certificate_issued

shared port Jobs = pool.SharedQueue<Text, Event>
shared port Services = Cluster { missing_for, record }

type Cluster { needs: Map<Text, List<Event>>, happened: Set<Event> = Set() }

fn Cluster.missing_for(self, name: Str) -> List<Event> {
  @needs[name].filter(event => not @happened.has(event))
}

fn Cluster.record(edit self, event: Event) { @happened.add(event) }

fn reconcile(name: Str) -> Outcome<Event> {
  missing = Services.missing_for(name)

  // This stands for a slow call. What's missing may come up meanwhile, and the queue remembers it.
  _ = tasks.sleep(if name == "database" { 20ms } else { 100ms })
  if not missing.is_empty() { return :park(missing) }
  Console.print("{name} is up")
  announce(:came_up(name))
  :done
}

// Change the world first and report it second, so that a worker who misses one gets the other.
fn announce(event: Event) {
  Services.record(event)
  Jobs.report(event)
}

fn settle_and_explain() {
  if not pool.wait_until_settled(Jobs) { return }
  waiting = Jobs.explain_all()
  Console.print("-- settled, with {waiting.size} waiting")
  for (name, status) in waiting { Console.print("-- {name} is {status}") }
}

fn operate() {
  for name in ["api", "database", "web", "api"] { Jobs.mark(name) }
  settle_and_explain()
  announce(:certificate_issued)
  settle_and_explain()
  Jobs.close()
}

fn main() {
  needs = Map<Text, List<Event>>.of_pairs([
    ("database", []),
    ("api", [:came_up("database")]),
    ("web", [:certificate_issued]),
  ])
  with Jobs = pool.new<Text, Event>(), Services = Cluster { needs } {
    _ = tasks.all(operate, () => pool.serve(Jobs, workers: 2, run => {
      Console.print("looking at {run.key}, because {run.reason}")
      reconcile(run.key)
    }))
  }
}
