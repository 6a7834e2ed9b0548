// What's lit in the flow diagram, which is the ribbons of the bar that the pointer or the keyboard
// is on.
import ../../share/curriculum { SkillId }
import ./flow_layout { Bar, Flows, Ribbon, Side }

// A bar goes by its skill, since bars change places. The one that stands for several has none.
data Focus { side: Side, skill: SkillId? }

pub helper highlight(flows: Flows) {
  var focus: Focus? = none
  live lit = flows.ribbons.filter(ribbon => has(ribbon))
  pub live is_showing = not @lit.is_empty()

  pub fn has(ribbon: Ribbon) -> Bool {
    @focus is some(on) and flows.bar_of(ribbon, on.side).skill() == on.skill
  }

  // How many sessions the lit ribbons bring to this bar.
  pub fn sessions_at(side: Side, bar: Bar) -> Int {
    @lit.filter(ribbon => flows.bar_of(ribbon, side).skill() == bar.skill()).sum(it => it.count)
  }

  // Whether this column's bars show those numbers. The bar that stands for several skills gives
  // none, since it may count a session twice.
  pub fn gives_figures_to(side: Side) -> Bool {
    @focus is some(on) and on.side != side and on.skill is not none
  }

  // The pointer may leave one bar after the keyboard has come to another.
  pub fn attend(side: Side, bar: Bar, is_on: Bool) {
    attended = Focus { side, skill: bar.skill() }
    if is_on { @focus = attended } else if @focus == attended { @focus = none }
  }

  // A bar that's removed isn't told that it was left.
  task forget_removed_bar {
    run while @focus is not none and @lit.is_empty()

    @focus = none
  }
}
