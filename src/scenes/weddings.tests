// Shoots that already have a plan, for scenes to start from.
import ../samples { numbered }
import ./calls { Team, add_plan, add_shoot, open_studio, run_plan, set_template, submit }

// A shoot whose folder a has `card`, and the path of a plan of that.
pub data Wedding { team: Team, shoot: Text, plan: Text }

pub const first_card = "I1.CR3,R5,10:00 I1.xmp I2.CR3,R5,11:00 edits/"
pub const first_card_renamed = "Lee_0001.CR3,R5,10:00 Lee_0001.xmp Lee_0002.CR3,R5,11:00 edits/"

pub fn new_wedding(
  pattern: Str = numbered,
  card: Str = first_card,
  standard_extensions: Bool? = none,
) -> Wedding {
  team = open_studio()
  shoot = add_shoot(team)
  _ = set_template(team, pattern, standard_extensions)
  expect submit(team.owner, shoot, "a", card).status() == 200
  plan = add_plan(team.assistant, shoot)
  Wedding { team, shoot, plan }
}

// The wedding, once its plan has been run.
pub fn delivered(pattern: Str = numbered) -> Wedding {
  wedding = new_wedding(pattern)
  expect run_plan(wedding.team.owner, wedding.plan).status() == 200
  wedding
}

pub const before_swap = "Lee_0001.JPG,R5,10:00 Lee_0002.JPG,Z8,10:30"
pub const after_swap = "Lee_0002.JPG,R5,10:00 Lee_0001.JPG,Z8,10:30"

// A shoot whose plan has two pictures trade names.
pub fn swapped_wedding() -> Wedding {
  Wedding { team, shoot, .. } = new_wedding(card: before_swap)
  _ = team.owner.put("{shoot}/clocks/Z8", `{"offset_seconds":-3600}`)
  plan = add_plan(team.owner, shoot)
  Wedding { team, shoot, plan }
}
