// All that the player has done in one puzzle. This is what's saved.
import json { Json }
import ./ink { Drawn, Guess, keeps_players_ink }
import ./outing { Plan }
import ./puzzle { Number }
import ./season { Season }
import ./sighting { Entry, Watch, is_true_notebook, observe }
import ./train { Train }

// A day is spent beside the line, or in showing the stationmaster an unfinished chart.
pub type Day = watched(Watch) | asked
pub Day is Json

// The signalman's switch. Once it has been on, it never goes back to `unasked`.
pub type Switch = unasked | on | off
pub Switch is Json

// The first game is one in which the suggested watch shows two trains that have to pass each other.
pub data Game {
  season: Season = :spring,
  number: Number = 6,
  days: List<Day> = [],
  // The trains that the player has drawn and the stationmaster hasn't inked. Those at the positions
  // in `players_ink` are in the player's ink, and the rest are in pencil. That's only the save's
  // layout, and other files go through `guesses` and `set_guesses`.
  guessed: List<Train> = [],
  players_ink: List<Int> = [],
  stationmasters_ink: List<Train> = [],
  refused: List<Train> = [],
  plan: Plan = Map(),
  signalman: Switch = :unasked,
} where guessed.all(train => season.has_room_for(train))

// Players have saves under these names.
pub Game is Json {
  guessed as "pencil"
  players_ink as "own_ink"
  stationmasters_ink as "inked"
}

// The stationmaster inks only trains that run, and each of them once.
pub spec fn could_be_stationmasters_ink(stationmasters_ink: [Train], timetable: [Train]) -> Bool {
  stationmasters_ink == timetable.filter(train => stationmasters_ink.has(train))
}

// A save may have been damaged, or written by hand. This drops any mark of the
// stationmaster's that he couldn't have made, and keeps the rest of the player's work.
pub fn Game.checked_against(self, timetable: [Train]) -> Game {
  require timetable.size == @season.trains
  claim every train: Train {
    result.stationmasters_ink.has(train)
      == (@stationmasters_ink.has(train) and timetable.has(train))
  }

  claim could_be_stationmasters_ink(result.stationmasters_ink, timetable)
  claim result.is_charted() == every train in timetable { @stationmasters_ink.has(train) }
  claim every train: Train {
    result.refused.has(train) == (@refused.has(train) and not timetable.has(train))
  }

  claim identical(result, Game {
    ..self,
    stationmasters_ink: result.stationmasters_ink,
    refused: result.refused,
  })

  Game {
    ..self,
    stationmasters_ink: timetable.filter(train => @stationmasters_ink.has(train)),
    refused: @refused.filter(train => not timetable.has(train)),
  }
}

pub fn Game.is_untouched(self) -> Bool { self == Game { season: @season, number: @number } }

pub fn Game.has_watched(self, watch: Watch) -> Bool { @days.has(:watched(watch)) }

// The timetable repeats, so a second look at the same hour shows nothing new, and costs nothing.
pub fn Game.watch(edit self, watch: Watch) {
  claim @has_watched(watch)
  claim @days
    == if (old @days).has(:watched(watch)) { old @days } else { old @days + [Day.watched(watch)] }
  claim identical(self, Game { ..old self, days: @days })

  if not @has_watched(watch) { @days.push(:watched(watch)) }
}

pub fn Game.guesses(self) -> List<Guess> {
  claim result.size == @guessed.size
  claim every i, guess in result {
    guess.train == @guessed[i] and (guess.medium == :players_ink) == @players_ink.has(i)
  }

  List.filled_by(@guessed.size, i => Drawn {
    train: @guessed[i],
    medium: if @players_ink.has(i) { :players_ink } else { :pencil },
  })
}

// Every change that the player makes to a train comes through here, as do Undo and Redo.
pub fn Game.set_guesses(edit self, guesses: [Guess]) {
  require keeps_players_ink(@guesses(), guesses)
  claim @guessed.size == guesses.size
  claim every i, guess in guesses {
    @guessed[i] == guess.train and @players_ink.has(i) == (guess.medium == :players_ink)
  }

  claim identical(self, Game { ..old self, guessed: @guessed, players_ink: @players_ink })
  claim @days == old @days and @bones() == (old self).bones()

  // A train in the player's ink is still in it afterwards, unless no train's times have changed.
  claim @guessed == old @guessed or every i, train in old @guessed {
    if (old @players_ink).has(i) {
      any j, kept in @guessed { kept == train and @players_ink.has(j) }
    }
  }

  @guessed = guesses.map(guess => guess.train)
  @players_ink.clear()
  for i, guess in guesses {
    if guess.medium == :players_ink { @players_ink.push(i) }
  }
}

pub fn Game.is_charted(self) -> Bool { @stationmasters_ink.size == @season.trains }

pub fn Game.has_something_new(self) -> Bool {
  @guessed.any(train => not @refused.has(train) and not @stationmasters_ink.has(train))
}

// He inks the trains that are exactly right, and refuses the rest.
pub fn Game.ask_stationmaster(edit self, timetable: [Train]) {
  require timetable.size == @season.trains

  // He inks only real trains. He inks each one that's drawn, even if others are missing, and gives
  // away none that wasn't.
  claim every train in @stationmasters_ink { timetable.has(train) }
  claim every train in timetable {
    @stationmasters_ink.has(train)
      == ((old @stationmasters_ink).has(train) or (old @guessed).has(train))
  }

  // The wrong trains stay as they were, and are the only new ones that he refuses.
  claim @guessed == (old @guessed).filter(train => not timetable.has(train))
  claim every train: Train {
    @refused.has(train) == ((old @refused).has(train) or @guessed.has(train))
  }

  // The player's ink becomes his or goes back to pencil, so no train leaves the chart.
  claim @players_ink.is_empty()
  claim every train in old @guessed { @stationmasters_ink.has(train) or @guessed.has(train) }

  // The visit costs a day, unless every real train was drawn.
  claim @is_charted() == every train in timetable {
    (old @stationmasters_ink).has(train) or (old @guessed).has(train)
  }

  claim @days == if @is_charted() { old @days } else { old @days + [Day.asked] }

  // If his earlier marks were true, a visit is offered exactly when it adds to them. So he isn't
  // shown the same chart twice.
  claim if (every train in old @stationmasters_ink { timetable.has(train) })
      and (every train in old @refused { not timetable.has(train) }) {
    (old self).has_something_new() == any train in old @guessed {
      (@stationmasters_ink.has(train) and not (old @stationmasters_ink).has(train))
        or (@refused.has(train) and not (old @refused).has(train))
    }
  }

  claim not @has_something_new()

  // Nothing else changes.
  claim @season == old @season and @number == old @number and identical(@plan, old @plan)
  claim @signalman == old @signalman

  @stationmasters_ink =
    timetable.filter(train => @stationmasters_ink.has(train) or @guessed.has(train))
  @guessed.retain(train => not timetable.has(train))
  @players_ink.clear()
  @refused += @guessed.filter(train => not @refused.has(train))
  if not @is_charted() { @days.push(:asked) }
}

pub fn Game.has_had_help(self) -> Bool { @signalman != :unasked }

// He has nothing to add to a chart that's complete.
pub fn Game.is_signalman_on(self) -> Bool {
  claim if result { @has_had_help() }

  @signalman == :on and not @is_charted()
}

pub fn Game.switch_signalman(edit self, is_on: Bool) {
  claim @is_signalman_on() == (is_on and not @is_charted())
  claim @has_had_help() == (is_on or (old self).has_had_help())
  claim identical(self, Game { ..old self, signalman: @signalman })

  if is_on { @signalman = :on } else if @has_had_help() { @signalman = :off }
}

pub fn Game.bones(self) -> Int {
  claim (result >= 3) == (@days.size <= @season.par and not @has_had_help())

  if @days.size <= @season.par and not @has_had_help() {
    3
  } else if @days.size <= 2 * @season.par {
    2
  } else {
    1
  }
}

pub fn notebook(days: [Day], timetable: [Train]) -> List<Entry> {
  // Each watch has one page, which bears its day's number. The pages are in the order of the days.
  claim every i, day in days {
    if day is :watched(_) {
      any entry in result { entry.day == i + 1 }
    }
  }

  claim every entry in result {
    1 <= entry.day <= days.size and days[entry.day - 1] == :watched(entry.watch)
  }

  claim every i in 1..result.size { result[i - 1].day < result[i].day }
  claim every entry in result { entry.sightings == observe(timetable, entry.watch) }
  claim is_true_notebook(result, timetable)

  var entries = List<Entry>()
  for i, day in days {
    if day is :watched(watch) {
      entries.push(Entry { day: i + 1, watch, sightings: observe(timetable, watch) })
    }
  }

  entries
}

// The same watch shows the same trains on any day of any game, whatever else the player has done.
pub proof fn the_timetable_repeats_each_day(timetable: [Train], days: [Day], other_days: [Day]) {
  claim every entry in notebook(days, timetable) {
    every other in notebook(other_days, timetable) {
      if entry.watch == other.watch { entry.sightings == other.sightings }
    }
  }
}
