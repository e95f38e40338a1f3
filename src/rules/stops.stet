// When a machine stops, and what one that's asked for is waiting for until then.

part of rules

// ---- Spares ----

// Each tank that a machine serves has enough others that are established.
pub spec fn is_covered(machine: Machine, machines: [Machine], tanks: [Tank]) -> Bool {
  kind = machine.setup.kind
  own_share = if is_established(machine) { 1 } else { 0 }
  every id, tank in tanks {
    if serves(machine, id, kind) {
      has_enough(established(machines, id, kind) - own_share, tank, kind)
    }
  }
}

pub spec fn has_replacement_proving(machine: Machine, machines: [Machine]) -> Bool {
  any other in machines {
    other.phase is :proving and is_dependable(other) and are_neighbours(machine.setup, other.setup)
  }
}

// It's working, and so is a more worn neighbour, one of whose replacements may still be proving.
pub spec fn is_held_for_swap(machine: Machine, machines: [Machine]) -> Bool {
  machine.phase is :working and any worn in machines {
    worn.phase is :working
      and worn.running_time > machine.running_time
      and are_neighbours(worn.setup, machine.setup)
      and has_replacement_proving(worn, machines)
  }
}

// It's working, and a neighbour that's asked for has a replacement proving, or can be spared.
pub spec fn is_held_for_handover(
  machine: Machine,
  machines: [Machine],
  tanks: [Tank],
  timing: Timing,
) -> Bool {
  machine.phase is :working and any leaver in machines {
    is_leaving(leaver)
      and are_neighbours(leaver.setup, machine.setup)
      and (has_replacement_proving(leaver, machines)
        or not cannot_be_spared(leaver, machines, tanks, timing))
  }
}

// It may be stopped, its tanks can spare it, and nothing holds it.
pub spec fn is_spare(machine: Machine, machines: [Machine], tanks: [Tank], timing: Timing) -> Bool {
  may_stop(machine, timing)
    and is_covered(machine, machines, tanks)
    and (is_leaving(machine)
      or not (is_held_for_swap(machine, machines)
        or is_held_for_handover(machine, machines, tanks, timing)))
}

// ---- Requests ----

// No tank depends on it.
pub spec fn is_replaced(machine: Machine, machines: [Machine], tanks: [Tank]) -> Bool {
  every id, tank in tanks { not depends_on(machine, machines, id, tank) }
}

// If it's asked for and running, either all of its replacements have been started, or it can't be
// spared.
pub spec fn is_in_hand(
  machine: Machine,
  machines: [Machine],
  tanks: [Tank],
  timing: Timing,
) -> Bool {
  not is_leaving(machine)
    or is_replaced(machine, machines, tanks)
    or cannot_be_spared(machine, machines, tanks, timing)
}

// No machine that's asked for is running while its tanks could spare it.
pub spec fn no_leaver_lingers(machines: [Machine], tanks: [Tank]) -> Bool {
  every machine in machines {
    not (is_leaving(machine) and is_covered(machine, machines, tanks))
  }
}

// Another machine in one of its tanks is proving, or is working on a test run, and doesn't keep
// tripping.
pub spec fn is_waiting_on_another(id: Int, machines: [Machine]) -> Bool {
  0 <= id < machines.size and any other_id, other in machines {
    other_id != id
      and are_neighbours(machines[id].setup, other.setup)
      and not keeps_tripping(other)
      and (other.phase is :proving or (other.phase is :working and other.is_on_test))
  }
}
