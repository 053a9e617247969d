// Brings up three services. Each needs some others to be up first, and is parked until they are.
import tasks
import ../workqueue { Outcome }
import ../pool

// A kind of event can hold data, so a key only hears of the services that it needs.
type Event = came_up(Text)

shared port Jobs = pool.SharedQueue<Text, Event>
shared port Services = Cluster { missing_for, start }

type Cluster { needs: Map<Text, List<Text>>, up: Set<Text> = Set() }

fn Cluster.missing_for(self, name: Str) -> List<Text> {
  @needs[name].filter(other => not @up.has(other))
}

fn Cluster.start(edit self, name: Str) { @up.add(name) }

fn reconcile(name: Str) -> Outcome<Event> {
  missing = Services.missing_for(name)

  // This stands for a slow call. What's missing may come up meanwhile, and the queue remembers it.
  _ = tasks.sleep(if name == "database" { 20ms } else { 100ms })
  if not missing.is_empty() { return :park(missing.map(other => :came_up(other))) }
  start(name)
  :done
}

// Change the world first and report it second, so that a worker who misses one gets the other.
fn start(name: Str) {
  Services.start(name)
  Console.print("{name} is up")
  Jobs.report(:came_up(name))
}

fn settle_and_explain() {
  if not pool.wait_until_settled(Jobs) { return }
  waiting = Jobs.explain_all()
  Console.print("-- settled, with {waiting.size} waiting")
  for (name, status) in waiting { Console.print("-- {name} is {status}") }
}

fn operate() {
  for name in ["api", "database", "web", "api"] { Jobs.mark(name) }
  settle_and_explain()
  start("certificate")
  settle_and_explain()
  Jobs.close()
}

fn main() {
  needs = Map<Text, List<Text>>.of_pairs([
    ("database", []),
    ("api", ["database"]),
    ("web", ["certificate"]),
  ])
  with Jobs = pool.new<Text, Event>(), Services = Cluster { needs } {
    _ = tasks.all(operate, () => pool.serve(Jobs, workers: 2, run => {
      Console.print("looking at {run.key}, because {run.reason}")
      reconcile(run.key)
    }))
  }
}
