// Which of another tab's changes stop which command.
import json
import test_tabs { BrowserTab, css, role }
import ../rules/choices { Pair }
import ../rules/measures { Reading }
import ../rules/selection { Selection }
import ../rules/small_trial { small_trial }
import ../season { Season }
import ./helpers/load_form { choose_sheets }
import ./helpers/page { enter, on_card }
import ./helpers/saves {
  plan_notice, saved_season, saved_text, selection_notice, store_season, store_text,
}
import ./helpers/trials { open_small_trial }

with test_tabs

type Command =
  | keep
  | undo
  | warned_cull
  | cull_the_rest
  | cull_the_weak
  | clear
  | add_reading
  | remove_reading
  | configure
  | load
  | carry_over
  | pin
  | download_plan

const newer_sheet = "name,mother,father,bench\nS3,Wild,Beni,1\nS1,Aka,Beni,1\nStd,,,1\nStd,,,2"

// Keeps the small trial's first card, so that there's a step to undo. It then does all of a command
// but its last click, and returns that click's target.
fn prepare(tab: BrowserTab, command: Command) -> Str {
  tab.click("Keep")
  match command {
    :keep => "Keep"
    :undo => "Undo"
    :warned_cull => {
      on_card(tab, "S4", "Cull")
      for target in ["S3: Kept", "Cull"] { tab.click(target) }
      "Cull anyway"
    }
    :cull_the_rest => {
      for target in ["Keep", "Cull the rest"] { tab.click(target) }
      "Cull them"
    }
    :cull_the_weak => {
      tab.click("Cull the weak")
      "Cull 1 seedling"
    }
    :clear => {
      for target in ["Settings", "Clear all verdicts"] { tab.click(target) }
      "Clear them"
    }
    :add_reading | :remove_reading => {
      tab.click("Add a reading")
      tab.type("Yield (g)", "800")
      if command == :add_reading { return "Add this reading" }
      for target in ["Add this reading", "Add a reading"] { tab.click(target) }
      "Remove retaste 1"
    }
    :configure => {
      tab.click("Settings")
      tab.type("Available places", "8")
      "Save"
    }
    :load | :carry_over => {
      choose_sheets(tab, [newer_sheet])
      if command == :load {
        tab.click("Start judging")
        return "Erase and load"
      }

      tab.press_in(role(:checkbox), "space")
      "Start judging"
    }
    :pin | :download_plan => {
      for target in ["Keep", "Crosses"] { tab.click(target) }
      enter(tab, "Kinship limit", "0.25")
      if command == :pin { "Pin S1 × S3" } else { "Download CSV" }
    }
  }
}

// Another season, with other plants in the same positions.
fn other_season() -> Text {
  var trial = small_trial()
  for edit seedling in trial.seedlings {
    seedling.name += " of next year"
    seedling.retastes.push(Reading { yield: 800 })
  }

  json.encode(Season { selection: Selection(trial, 4) })
}

test "no command touches a trial that was loaded while this tab slept" {
  set_time_limit(120s)
  (tab, command) = (open_small_trial(places: 2), each(Command.all))
  last_click = prepare(tab, command)
  store_text(tab, other_season(), is_heard: false)
  tab.click(last_click)
  notice = if command is :pin | :download_plan { plan_notice } else { selection_notice }
  expect saved_text(tab) == other_season() and tab.is_visible(notice)
}

// Each part of the season that another tab may change.
type Change = verdict | reading | places | is_sample | weights | cap | strike | order

fn changed(take state: Season, change: Change) -> Season {
  match change {
    :verdict => {
      next = state.selection.verdicts_with([3], :retaste(1))
      expect state.selection.adopt(next, []) == :adopted
    }
    :reading => state.selection.add_retaste(3, Reading { yield: 900 })
    :places => expect state.selection.set_places(6)
    :is_sample => state.is_sample = true
    :weights => state.weights.yield = 2
    :cap => state.cross_rules.most_crosses = 5
    :strike => state.choices.strike(Pair { mother: 1, father: 3 })
    :order => state.order = :by_bench
  }

  state
}

// A change that this tab slept through.
fn is_stopped_by_missed(command: Command, change: Change) -> Bool {
  if change is :verdict | :reading | :places { return true }
  match command {
    :pin | :download_plan => change is :weights | :cap | :strike
    :configure => change is :is_sample | :weights
    :load | :carry_over => change is :is_sample | :strike
    else => change == :is_sample
  }
}

// A change that this tab heard of, while the command's dialog or question was open.
fn is_stopped_by_heard(command: Command, change: Change) -> Bool {
  match command {
    :cull_the_rest | :clear => true
    :warned_cull => change is :verdict | :reading | :places
    :load => change is :verdict | :reading | :places | :strike
    :carry_over => change == :places
    :configure => change is :places | :weights
    else => false
  }
}

fn notice_of(command: Command, change: Change) -> Str {
  is_about_plan =
    command is :pin | :download_plan or (command is :load | :carry_over and change == :strike)
  if is_about_plan { plan_notice } else { selection_notice }
}

test "each command is stopped by just the changes that concern it, and otherwise goes ahead" {
  set_time_limit(120s)
  (command, is_heard) = (each(Command.all), each(true, false))
  tab = open_small_trial(places: 2)
  first = saved_text(tab)
  for change in Change.all {
    store_text(tab, first)
    tab.reload()
    last_click = prepare(tab, command)
    theirs = changed(saved_season(tab), change)
    store_season(tab, theirs, is_heard: is_heard)
    if command == :undo and is_heard {
      expect tab.is_disabled(last_click)
    } else {
      downloads = tab.downloads().size
      tab.click(last_click)
      is_stopped = if is_heard {
        is_stopped_by_heard(command, change)
      } else {
        is_stopped_by_missed(command, change)
      }

      expect (saved_season(tab) == theirs and tab.downloads().size == downloads) == is_stopped
      expect tab.count(css(".toast")) == if is_stopped { 1 } else { 0 }
      expect tab.is_visible(notice_of(command, change)) == is_stopped
    }
  }
}
