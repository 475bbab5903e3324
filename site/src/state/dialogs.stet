// Which dialog is open.
pub type Topic = help | new_game | signalman | verdict | finale

pub var shown: Topic? = none

pub fn open(topic: Topic) { @shown = topic }

pub fn close() { @shown = none }
