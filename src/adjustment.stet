// A charge for work that's left out, and how it's shown. A ranking's adjustments and a choice's
// allowances are both of this kind.
import format
import json { Json }
import ./bid { BidName }
import ./figures { Figures }
import ./money { Money, Price }
import ./stand_ins { StandIn }
import ./work { Estimates, Name, Tree }

// Where an adjustment's amount comes from.
pub type Basis = own_extra(Price) | stand_in(StandIn)

// A charge for one task, with all that's under it.
pub data Adjustment { task: Size, basis: Basis }

pub fn Adjustment.amount(self) -> Price {
  match @basis {
    :own_extra(price) => price
    :stand_in(stand_in) => stand_in.amount()
  }
}

pub type Source = own_extra | override | rivals | estimate

// `estimate` is the shop's own for the same work, so that an odd amount stands out.
pub data AdjustmentView is Json {
  task: Text,
  amount: Price,
  source: Source,
  rivals: Figures?,
  estimate: Money,

  // Only a choice's allowance has this, since a ranking's row has just one bid to draw extras from.
  extra: ExtraName? = none,
}

pub data ExtraName is Json { bid: format.Flat<BidName>, name: Name }

pub fn Adjustment.view(self, tree: Tree, estimates: Estimates) -> AdjustmentView {
  claim tree.position_of(result.task) == @task and shows(result, @basis)
  claim result.amount == @amount() and result.extra is none

  (source, rivals): (Source, Figures?) = match @basis {
    :own_extra(_) => (:own_extra, none)
    :stand_in(:override(_, figures)) => (:override, figures)
    :stand_in(:rivals(figures)) => (:rivals, figures)
    :stand_in(:estimate(_)) => (:estimate, none)
  }

  AdjustmentView {
    task: tree.tasks[@task].key,
    amount: @amount(),
    source,
    rivals,
    estimate: estimates.total(tree, @task),
  }
}

pub spec fn shows(adjustment: AdjustmentView, basis: Basis) -> Bool {
  match basis {
    :own_extra(price) => adjustment.source is :own_extra and adjustment.amount == price
    :stand_in(:override(price, figures)) =>
      adjustment.source is :override and adjustment.rivals == figures and adjustment.amount == price
    :stand_in(:rivals(figures)) => adjustment.source is :rivals
      and adjustment.rivals == figures
      and adjustment.amount == figures.median
    :stand_in(:estimate(price)) => adjustment.source is :estimate and adjustment.amount == price
  }
}

pub spec fn times_charged(tree: Tree, adjustments: [Adjustment], leaf: Int) -> Int {
  adjustments.count(each => tree.is_within(leaf, each.task))
}

pub spec fn never_charges_parent_and_child(adjustments: [AdjustmentView], tree: Tree) -> Bool {
  every i, outer in adjustments {
    every j, inner in adjustments {
      i == j or not tree.is_within(tree.position_of(inner.task), tree.position_of(outer.task))
    }
  }
}
