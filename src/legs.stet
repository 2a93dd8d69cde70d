// What a leg is, and the check that decides whether one may be given to anybody.
import ./budget { Budget }
import ./farm { Step }
import ./penning
import ./plan { Errand, Plan, are_sound }
import ./trial { Ground }

// Takes a group to a place by `plan`, and shuts it in once it has arrived.
pub data Leg { group: Size, to: Size, plan: Plan, shut_behind: List<Step> }

pub fn Leg.along(errand: Errand, take plan: Plan, edit budget: Budget) -> Leg {
  ground = Ground(errand)
  start = ground.start() else panic("a plan can't begin in danger")
  arrived = start.after(ground, plan.steps) else panic("a plan has to be safe")
  shut_behind = penning.shut_behind(ground, arrived, edit budget)
  Leg { group: errand.group, to: errand.to, plan, shut_behind }
}

pub fn Leg.all_steps(self) -> List<Step> { @plan.steps + @shut_behind }

pub fn Leg.is_sound(self, errand: Errand) -> Bool {
  are_sound(errand, @all_steps()) and plan.leaves_route_open(errand, @plan)
}
