// Plays the page beside a plain model of the player's ink. There's one train of each kind at most,
// so that each can be found by its class.
import random
import test_tabs { BrowserTab, css, open_tab }
import ./rules/train { Kind }
import ./words

with test_tabs

type Step = switch_ink | later | rub_out | undo | redo | reload

data Drawn { departure: Int, is_in_players_ink: Bool = false }

// Each version of the chart has a place for each kind. `now` is the one that's shown.
data Model { versions: List<List<Drawn?>> = [[none, none, none]], now: Int = 0 }

fn Model.train(self, kind: Kind) -> Drawn? { @versions[@now][Int(kind)] }

fn Model.put(edit self, kind: Kind, train: Drawn?) {
  var next = copy @versions[@now]
  next[Int(kind)] = train
  @versions.truncate(@now + 1)
  @versions.push(next)
  @now += 1
}

// This draws the train if it isn't there, and otherwise opens its panel.
fn pick(tab: BrowserTab, edit model: Model, kind: Kind) -> Drawn {
  if model.train(kind) is some(train) {
    tab.click(css(".train.{kind.name} text"))
    return train
  }

  tab.click(css(".roster .{kind.name}"))
  train = Drawn { departure: 690 - 5 * kind.pace }
  model.put(kind, train)
  train
}

fn play(tab: BrowserTab, edit model: Model, step: Step, kind: Kind) {
  match step {
    :switch_ink => {
      train = pick(tab, edit model, kind)
      tab.click(if train.is_in_players_ink { "Back to pencil" } else { "Ink it" })
      model.put(kind, Drawn { ..train, is_in_players_ink: not train.is_in_players_ink })
    }
    :later => {
      train = pick(tab, edit model, kind)
      tab.press("right")
      if not train.is_in_players_ink { model.put(kind, Drawn { departure: train.departure + 1 }) }
    }
    :rub_out => {
      train = pick(tab, edit model, kind)
      tab.press("delete")
      if not train.is_in_players_ink { model.put(kind, none) }
    }
    :undo => {
      tab.press("ctrl+z")
      if model.now > 0 { model.now -= 1 }
    }
    :redo => {
      tab.press("ctrl+shift+z")
      if model.now + 1 < model.versions.size { model.now += 1 }
    }
    :reload => {
      tab.reload()
      model = Model { versions: [model.versions[model.now]] }
    }
  }
}

// Most steps should be made with some history behind them, so a reload is rare.
const steps: List<Step> = [
  :switch_ink, :switch_ink, :switch_ink, :later, :later, :rub_out, :rub_out,
  :undo, :undo, :undo, :undo, :redo, :redo, :redo, :reload,
]

test "whatever the player does, each train and its ink are as the model has them" {
  set_time_limit(120s)
  var rng = random.new(each(1, 2, 3)), model = Model {}
  tab = open_tab("/")
  for _ in 0..60 {
    play(tab, edit model, steps[rng.below(steps.size)], Kind.all[rng.below(3)])
    for kind in Kind.all {
      train = model.train(kind)
      expect tab.texts(css(".train.{kind.name} text")).first()
        == train.map(drawn => words.clock(drawn.departure))
      expect (tab.count(css(".players_ink.{kind.name}")) == 1) == (train?.is_in_players_ink == true)
    }

    expect tab.is_visible("Day 1")
  }
}
