// Tries every set in a room, and decides which description the room earns.
import ./arrangement { Arrangement }
import ./beside
import ./furniture { FurnitureSet }
import ./room { Room }
import ./rules { outranks }
import ./search { Limits, Outcome }

pub data Trial { set: FurnitureSet, outcome: Outcome }

pub type Assessment {
  pub readonly room: Room,
  pub readonly limits: Limits,
  pub readonly trials: List<Trial>,
}
  // The trials run from the most demanding set to the least.
  claim every j, later in @trials {
    every i in 0..j { not outranks(later.set, @trials[i].set) }
  }

  // A set's evidence is an arrangement of that whole set in this room.
  claim every trial in @trials {
    if trial.outcome is :fits(evidence) { evidence.room == @room and evidence.set == trial.set }
  }

// Each set gets the whole budget, so a hard one can't leave an easy one undecided.
pub fn assess(room: Room, sets: [FurnitureSet], limits: Limits) -> Assessment {
  claim result.room == room and every set in sets { result.trials.any(trial => trial.set == set) }
  claim result.limits == limits and every trial in result.trials {
    sets.has(trial.set) and trial.outcome == tidied(search.arrange(room, trial.set, limits))
  }

  ranked = sets.sorted_by(set => (-set.demand(), -(set.route else 0)))
  trials = ranked.map(set => Trial { set, outcome: tidied(search.arrange(room, set, limits)) })
  Assessment { room, limits, trials }
}

fn tidied(outcome: Outcome) -> Outcome {
  claim if outcome is :fits(_) { result is :fits(_) } else { result == outcome }

  if outcome is :fits(found) { :fits(beside.tidy(found)) } else { outcome }
}

// The evidence for the description that the room earns.
pub fn Assessment.earned(self) -> Arrangement? {
  claim (result is none) == @trials.all(trial => trial.outcome is not :fits(_))
  claim if result is some(evidence) { evidence.room == @room }
  claim if result is some(evidence) {
    @trials.any(trial => trial.outcome == :fits(evidence) and trial.set == evidence.set)
      and every trial in @trials {
        if trial.outcome is :fits(_) { not outranks(trial.set, evidence.set) }
      }
  }

  for trial in @trials {
    if trial.outcome is :fits(evidence) { return evidence }
  }

  none
}

// This trial ran out of steps, its set would be awarded ahead of all those that were placed, and
// that would change the room's description.
pub spec fn Assessment.is_open(self, index: Int) -> Bool {
  @trials.get(index) is some(trial)
    and trial.outcome is :undecided
    and (every i in 0..index { @trials[i].outcome is not :fits(_) })
    and not (@earned() is some(evidence) and evidence.set.description == trial.set.description)
}

pub spec fn Assessment.is_in_doubt(self) -> Bool {
  any i in 0..@trials.size { @is_open(i) }
}

// Every set was searched to the end, and none fits.
pub spec fn Assessment.rules_out_every_set(self) -> Bool {
  every trial in @trials { trial.outcome is :does_not_fit }
}

// The sets that ran out of steps, and would give the room a better description if they fit.
pub fn Assessment.open_questions(self) -> List<FurnitureSet> {
  claim every i, trial in @trials {
    if @is_open(i) { result.has(trial.set) }
  }

  claim every set in result {
    any i, trial in @trials { @is_open(i) and trial.set == set }
  }

  claim result.is_empty() == not @is_in_doubt()

  better = @trials.find_where(trial => trial.outcome is :fits(_)) else @trials.size
  description = @earned()?.set.description
  @trials[..better]
    .filter(trial => trial.outcome is :undecided and description != trial.set.description)
    .map(trial => trial.set)
}
