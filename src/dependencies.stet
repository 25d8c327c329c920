// Finds the systems that a change reaches: those that it changes, and all that depend on them,
// directly or not. Dependencies may form cycles. A retired system is reached like any other, so
// that chains lead through it. The affected systems are those that are reached and aren't retired.

// `system` depends on `on`, so a change to `on` could disturb it.
pub data Dependency { system: Text, on: Text }

// How a change reaches a system. `via` is the system before it, and is none for a changed one.
pub data Route { via: Text?, distance: Size }

// Each system that a change reaches, with a shortest route to it.
pub type Reached = Map<Text, Route>

pub spec fn depends(dependencies: [Dependency], system: Text, on: Text) -> Bool {
  any dependency in dependencies { dependency.system == system and dependency.on == on }
}

// The chain starts at a changed system, and each of the others depends on the one before it.
pub spec fn is_chain(dependencies: [Dependency], changed: [Text], chain: [Text]) -> Bool {
  chain.size > 0
    and changed.has(chain[0])
    and every i in 1..chain.size { depends(dependencies, chain[i], chain[i - 1]) }
}

// Each route leads back to a changed system, by dependencies that exist.
pub spec fn has_real_routes(dependencies: [Dependency], changed: [Text], reached: Reached) -> Bool {
  every system, route in reached {
    match route.via {
      none => changed.has(system)
      some(via) => depends(dependencies, system, via)
        and reached.get(via) is some(before)
        and before.distance < route.distance
    }
  }
}

pub fn reached_by(dependencies: [Dependency], changed: [Text]) -> Reached {
  // No system is missed, and none is brought in without a reason.
  claim every system in changed { result.has(system) }
  claim every dependency in dependencies {
    if result.has(dependency.on) { result.has(dependency.system) }
  }

  claim has_real_routes(dependencies, changed, result)

  dependents = dependents_by_system(dependencies)
  var reached = Map<Text, Route>(), queue = List<Text>(), next: Size = 0
  for system in changed {
    if reached.has(system) { continue }
    reached[system] = Route { via: none, distance: 0 }
    queue.push(system)
  }

  while next < queue.size {
    invariant has_real_routes(dependencies, changed, reached)
    invariant every system in changed { reached.has(system) }
    invariant every system: Text { reached.has(system) == queue.has(system) }
    invariant every i in 0..next {
      every system: Text {
        if depends(dependencies, system, queue[i]) { reached.has(system) }
      }
    }

    via = queue[next]
    next += 1
    distance = reached[via].distance + 1
    systems = dependents.get(via) else continue
    spec before = queue
    for at, system in systems {
      invariant has_real_routes(dependencies, changed, reached)
      invariant reached.get(via) is some(route) and route.distance < distance
      invariant before.is_prefix_of(queue)
      invariant every other: Text { reached.has(other) == queue.has(other) }
      invariant every i in 0..at { reached.has(systems[i]) }

      if reached.has(system) { continue }
      reached[system] = Route { via, distance }
      queue.push(system)
    }
  }

  reached
}

fn dependents_by_system(dependencies: [Dependency]) -> Map<Text, List<Text>> {
  claim every on: Text {
    every system: Text {
      depends(dependencies, system, on) == (result.get(on) is some(systems) and systems.has(system))
    }
  }

  var dependents = Map<Text, List<Text>>()
  for dependency in dependencies {
    dependents.get_or_insert(dependency.on, []).push(dependency.system)
  }

  dependents
}

// Returns the systems that lead from a changed one to `system`, including both.
pub fn chain_to(reached: Reached, system: Text) -> List<Text> {
  require reached.has(system)
  claim result.size > 0 and result[result.size - 1] == system
  claim follows_routes(reached, result)

  var backward: List<Text> = [system]
  while reached[backward[backward.size - 1]].via is some(via) {
    invariant every i in 1..backward.size {
      reached.get(backward[i - 1]) is some(route) and route.via == backward[i]
    }

    backward.push(via)
  }

  backward.reversed()
}

pub spec fn follows_routes(reached: Reached, chain: [Text]) -> Bool {
  every i in 0..chain.size {
    reached.get(chain[i]) is some(route)
      and if i == 0 { route.via is none } else { route.via == chain[i - 1] }
  }
}
