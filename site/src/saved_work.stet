// What's saved in the browser, and how each older version of that is brought up to date.
import json { Json }
import ./pipeline/dips { Percent }
import ./pipeline/former_work { FormerWork }
import ./pipeline/layers { LayerChoice }
import ./pipeline/ledger { Ledger }
import ./pipeline/night { Night }
import ./pipeline/rulings { Rulings }
import ./pipeline/schedule { Machines }

pub type Minutes = Int where 1 <= it <= 1440, "Give from 1 to 1,440 minutes."

pub data Project {
  listing: Text = "",
  shot_list: Text = "",
  layers: Map<Text, LayerChoice> = Map(),
  ledger: Ledger = Ledger {},
  small_percent: Percent = 50,
  job_minutes: Minutes = 30,
  machines: Machines = 6,
  night: Night = Night {},
  // What older versions saved waits here, until the page has refiled it under today's names.
  from_v1: FormerWork = FormerWork {},
  from_v2: FormerWork = FormerWork {},
}

pub Project is Json {
  is_saved = true
  version = 3

  fn upgrade(take old: ProjectV2) -> Project {
    Project {
      listing: old.listing,
      shot_list: old.shot_list,
      small_percent: old.small_percent,
      job_minutes: old.job_minutes,
      machines: old.machines,
      night: old.night,
      from_v1: old.former,
      from_v2: FormerWork { layers: old.layers, rulings: old.rulings },
    }
  }
}

// Here and in ProjectV1, choices and rulings are filed under the names that former_names.stet
// gives.
data ProjectV2 {
  listing: Text = "",
  shot_list: Text = "",
  layers: Map<Text, LayerChoice> = Map(),
  rulings: Rulings = Rulings {},
  small_percent: Percent = 50,
  job_minutes: Minutes = 30,
  machines: Machines = 6,
  night: Night = Night {},
  former: FormerWork = FormerWork {},
}

pub ProjectV2 is Json {
  version = 2

  fn upgrade(take old: ProjectV1) -> ProjectV2 {
    ProjectV2 {
      listing: old.listing,
      shot_list: old.shot_list,
      small_percent: old.small_percent,
      job_minutes: old.job_minutes,
      machines: old.machines,
      former: FormerWork { layers: old.layers, rulings: old.rulings },
    }
  }
}

data ProjectV1 {
  listing: Text = "",
  shot_list: Text = "",
  layers: Map<Text, LayerChoice> = Map(),
  rulings: Rulings = Rulings {},
  small_percent: Percent = 50,
  job_minutes: Minutes = 30,
  machines: Machines = 6,
}

pub ProjectV1 is Json
