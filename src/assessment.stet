// Tries every set in a room, and decides which description the room earns.
import ./arrangement { Arrangement }
import ./furniture { FurnitureSet }
import ./room { Room }
import ./rules { floor_asked }
import ./search { Limits, Outcome }

pub data Trial { set: FurnitureSet, outcome: Outcome }

pub type Assessment {
  pub readonly room: Room,
  pub readonly limits: Limits,
  pub readonly trials: List<Trial>,
}
  // The trials run from the most demanding set to the least.
  claim every j, later in @trials {
    every i in 0..j { floor_asked(@trials[i].set) >= floor_asked(later.set) }
  }

  // A set's evidence is an arrangement of that whole set in this room.
  claim every trial in @trials {
    if trial.outcome is :fits(evidence) { evidence.room == @room and evidence.set == trial.set }
  }

// Each set gets the whole budget, so a hard one can't leave an easy one undecided.
pub fn assess(room: Room, sets: [FurnitureSet], limits: Limits) -> Assessment {
  claim result.room == room and every set in sets { result.trials.any(trial => trial.set == set) }

  ranked = sets.sorted_by(set => -set.demand())
  trials = ranked.map(set => Trial { set, outcome: search.arrange(room, set, limits) })
  Assessment { room, limits, trials }
}

// The evidence for the description that the room earns.
pub fn Assessment.earned(self) -> Arrangement? {
  claim (result is none) == @trials.all(trial => trial.outcome is not :fits(_))
  claim if result is some(evidence) { evidence.room == @room }
  claim if result is some(evidence) {
    @trials.any(trial => trial.outcome == :fits(evidence) and trial.set == evidence.set)
      and every trial in @trials {
        if trial.outcome is :fits(_) { floor_asked(trial.set) <= floor_asked(evidence.set) }
      }
  }

  for trial in @trials {
    if trial.outcome is :fits(evidence) { return evidence }
  }

  none
}

// The sets that ran out of steps, and would give the room a better description if they fit.
pub fn Assessment.open_questions(self) -> List<FurnitureSet> {
  better = @trials.find_where(trial => trial.outcome is :fits(_)) else @trials.size
  @trials[..better].filter(trial => trial.outcome is :undecided).map(trial => trial.set)
}
