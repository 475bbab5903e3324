// The ink that the player may put over a pencilled train, so that it can't be knocked.
import ./train { Train }

// A train that the player has drawn, and the stationmaster hasn't passed.
pub data OwnTrain { train: Train, is_inked: Bool = false }

// A step may put ink on or take it off, or else change the trains that have none. It can't do both,
// so no train changes in the step that frees it.
pub fn keeps_own_ink(was: [OwnTrain], now: [OwnTrain]) -> Bool {
  was.map(own => own.train) == now.map(own => own.train)
    or was.filter(own => own.is_inked) == now.filter(own => own.is_inked)
}

pub proof fn a_step_can_be_undone(was: [OwnTrain], now: [OwnTrain]) {
  claim keeps_own_ink(was, now) == keeps_own_ink(now, was)
}

pub proof fn ink_can_always_go_on_or_come_off(was: [OwnTrain], position: Int, is_inked: Bool) {
  require 0 <= position < was.size

  spec marked = OwnTrain { train: was[position].train, is_inked }
  claim keeps_own_ink(was, was[..position] + [marked] + was[position + 1..])
}
