// The report on a choice: its price, its gaps and overlaps, and the allowances for the gaps.
part proofs/reports

import format
import json { Json }
import ./adjustment { AdjustmentView, ExtraName, never_charges_parent_and_child, shows }
import ./allowances
import ./bid { Bid, BidName }
import ./choice {
  are_different_bids, Choice, Pick, supplies_of_picks, supplies_show_gaps, supply_of_pick,
}
import ./coverage { Purchase }
import ./money { Money, Price }
import ./proofs/choice_dues
import ./stand_ins { cents_of, StandIn }
import ./supply { has_lump_sum, is_gap, pool_purchases, supply_of_terms }
import ./work { Estimates, Tree }

// `price` is what the chosen bids and extras cost, and `total` adds the allowances for the gaps.
pub data Report is Json {
  picks: List<Pick>,
  price: Money,
  gaps: List<GapView>,
  overlaps: List<OverlapView>,
  allowances: List<AdjustmentView>,
  total: Money,
}

pub data GapView is Json { task: Text, estimate: Money }
pub data OverlapView is Json { task: Text, estimate: Money, bids: List<BidName> }

// Fails as `Choice.purchases` does.
pub fn for_choice(
  chosen: Choice,
  tree: Tree,
  estimates: Estimates,
  stand_ins: [StandIn?],
  find_bid: fn(BidName) -> Bid?,
) -> Report {
  spec picks = chosen.picks
  claim if succeeds {
    result.picks == picks
      and are_different_bids(picks)
      and picks.all(pick => find_bid(pick.bid_name()) is not none)
  }

  claim if succeeds {
    result.price.units == picks.sum(pick => pick.cents(find_bid))
  }

  // The shop is never paid to take the work, so long as the bids are ones that can be accepted.
  claim if succeeds
      and picks.all(pick => find_bid(pick.bid_name()) is some(bid) and bid.fits(tree)) {
    0 <= result.price <= result.total
  }

  // The gaps are the leaves that no pick buys, and the overlaps are those that several do.
  claim if succeeds {
    tree.are_leaves_where(result.gaps.map(gap => gap.task), leaf => {
      picks.count(pick => pick.buys(tree, leaf, find_bid)) == 0
    })
  }

  claim if succeeds {
    tree.are_leaves_where(result.overlaps.map(overlap => overlap.task), leaf => {
      picks.count(pick => pick.buys(tree, leaf, find_bid)) > 1
    })
  }

  // An overlap names each bid that buys its task, and no other.
  claim if succeeds {
    every overlap in result.overlaps {
      overlap.bids.all(name => picks.any(pick => pick.bid_name() == name)) and every pick in picks {
        overlap.bids.has(pick.bid_name())
          == pick.buys(tree, tree.position_of(overlap.task), find_bid)
      }
    }
  }

  claim if succeeds {
    result.total == result.price + result.allowances.sum(each => each.amount)
  }

  // This fixes the total, however it's divided among the allowances.
  claim if succeeds {
    supplies = choice.supplies_of_picks(picks, tree, find_bid)
    result.total.units
      == result.price.units
        + choice_dues.total(tree, supplies, cents_of(stand_ins), 0, tree.tasks.size)
  }

  // Each gap is priced exactly once, and a parent and its children are never both charged.
  claim if succeeds {
    every gap in result.gaps {
      leaf = tree.position_of(gap.task)
      result.allowances.count(each => tree.is_within(leaf, tree.position_of(each.task))) == 1
    }
  }

  claim if succeeds { never_charges_parent_and_child(result.allowances, tree) }

  claim if succeeds {
    every each in result.allowances { is_priced(each, picks, tree, stand_ins, find_bid) }
  }

  purchases = chosen.purchases(tree, find_bid)
  prove every leaf in 0..tree.tasks.size {
    coverage.times_bought(tree, purchases, leaf)
      == picks.count(pick => pick.buys(tree, leaf, find_bid))
  }

  found = coverage.of(tree, purchases)
  gaps = found.gaps.map(task => GapView {
    task: tree.tasks[task].key,
    estimate: estimates.total(tree, task),
  })

  overlaps = found.overlaps.map(overlap => OverlapView {
    task: tree.tasks[overlap.task].key,
    estimate: estimates.total(tree, overlap.task),
    bids: overlap.purchases.map(at => chosen.picks[at].bid_name()),
  })

  // This keeps the proof about an overlap's bids short.
  prove every i, overlap in overlaps {
    every at, pick in picks {
      overlap.bids.has(pick.bid_name()) == found.overlaps[i].purchases.has(at)
    }
  }

  charges = allowances_for(chosen.picks, tree, estimates, stand_ins, purchases, find_bid)
  price = purchases.sum(purchase => purchase.price)
  total = price + charges.sum(each => each.amount)
  Report { picks: chosen.picks, price, gaps, overlaps, allowances: charges, total }
}

fn allowances_for(
  picks: [Pick],
  tree: Tree,
  estimates: Estimates,
  stand_ins: [StandIn?],
  purchases: [Purchase],
  find_bid: fn(BidName) -> Bid?,
) -> List<AdjustmentView> {
  proved require are_purchases_of(purchases, picks, tree, find_bid)

  spec supplied = supplies_of_picks(picks, tree, find_bid)
  claim result.sum(each => each.amount).units
    == choice_dues.total(tree, supplied, cents_of(stand_ins), 0, tree.tasks.size)
  claim never_charges_parent_and_child(result, tree)
  claim every leaf in 0..tree.tasks.size {
    if tree.is_leaf(leaf) and not picks.any(pick => pick.buys(tree, leaf, find_bid)) {
      result.count(each => tree.is_within(leaf, tree.position_of(each.task))) == 1
    }
  }

  claim every each in result { is_priced(each, picks, tree, stand_ins, find_bid) }

  supplies = pool_purchases(tree, purchases)
  prove every task in 0..tree.tasks.size {
    purchases.map(purchase => supply_of_terms(tree, purchase.written, purchase.terms, task))
      == picks.map(pick => supply_of_pick(pick, find_bid(pick.bid_name()), tree, task))
  }

  prove supplies == supplied
  prove every leaf in 0..tree.tasks.size {
    is_gap(tree, supplies, leaf)
      == (tree.is_leaf(leaf) and not picks.any(pick => pick.buys(tree, leaf, find_bid)))
  } by {
    supplies_show_gaps(picks, tree, leaf, find_bid)
  }

  prove every task in 0..tree.tasks.size {
    if has_lump_sum(supplies, task, tree.tasks[task].end) {
      has_lump_sum_work(picks, tree, task, find_bid)
    }
  } by {
    supplies_show_lump_sums(picks, tree, task, find_bid)
  }

  charges = allowances.for_gaps(tree, supplies, stand_ins)

  // These two keep the proof about a stand-in short.
  prove every task, supply in supplies {
    if supply is :nothing {
      picks.all(pick => supply_of_pick(pick, find_bid(pick.bid_name()), tree, task) is :nothing)
    }
  }

  prove every each in charges {
    every other, supply in supplies {
      if each.basis is :stand_in(_)
          and (tree.is_within(other, each.task) or tree.is_within(each.task, other)) {
        supply is :nothing
          or (other < each.task and has_lump_sum_work(picks, tree, other, find_bid))
      }
    }
  }

  charges.map(each => {
    shown = each.view(tree, estimates)
    :own_extra(offered) = each.basis else return shown
    AdjustmentView {
      ..shown,
      extra: first_extra(picks, tree, purchases, each.task, offered, find_bid),
    }
  })
}

// Names the earliest pick's untaken extra for the task at this price.
fn first_extra(
  picks: [Pick],
  tree: Tree,
  purchases: [Purchase],
  task: Size,
  price: Price,
  find_bid: fn(BidName) -> Bid?,
) -> ExtraName {
  proved require task < tree.tasks.size and are_purchases_of(purchases, picks, tree, find_bid)
  claim picks.any(pick => offers_extra(pick, result, tree.tasks[task].key, price, find_bid))

  at = purchases.find_where(purchase => purchase.terms[task] == :extra(price))
    else panic("a pick offers the extra")
  pick = picks[at]
  offering = find_bid(pick.bid_name()) else panic("the pick was found before")
  extra = offering.extras.first_where(each => each.task == tree.tasks[task].key)
    else panic("the bid has an extra for the task")
  ExtraName { bid: format.Flat(pick.bid_name()), name: extra.name }
}

// The total that `for_choice` claims for these picks: their price, and what their gaps are charged.
pub spec fn total_cents(
  picks: [Pick],
  tree: Tree,
  stand_ins: [StandIn?],
  find_bid: fn(BidName) -> Bid?,
) -> Int {
  picks.sum(pick => pick.cents(find_bid)) + choice_dues.total(
    tree,
    supplies_of_picks(picks, tree, find_bid),
    cents_of(stand_ins),
    0,
    tree.tasks.size,
  )
}

// The allowance is a pick's untaken extra that covers a gap. Or else it's the task's stand-in, and
// no pick buys any of the task or has an extra for it or a part of it. Any extra for a task above
// it covers a leaf in some pick's lump sum.
spec fn is_priced(
  allowance: AdjustmentView,
  picks: [Pick],
  tree: Tree,
  stand_ins: [StandIn?],
  find_bid: fn(BidName) -> Bid?,
) -> Bool {
  task = tree.position_of(allowance.task)
  if allowance.source is :own_extra {
    name = allowance.extra else return false
    return picks.any(pick => offers_extra(pick, name, allowance.task, allowance.amount, find_bid))
      and any leaf, each in tree.tasks {
        tree.is_within(leaf, task)
          and each.end == leaf + 1
          and not picks.any(pick => pick.buys(tree, leaf, find_bid))
      }
  }

  stand_ins.get(task) is some(some(stand_in))
    and shows(allowance, :stand_in(stand_in))
    and allowance.extra is none
    and every other in 0..tree.tasks.size {
      if tree.is_within(other, task) or tree.is_within(task, other) {
        picks.all(pick => supply_of_pick(pick, find_bid(pick.bid_name()), tree, other) is :nothing)
          or (other < task and has_lump_sum_work(picks, tree, other, find_bid))
      }
    }
}

// Some pick's lump sum includes a leaf of the task.
spec fn has_lump_sum_work(
  picks: [Pick],
  tree: Tree,
  task: Int,
  find_bid: fn(BidName) -> Bid?,
) -> Bool {
  opaque
  any leaf in 0..tree.tasks.size {
    tree.is_within(leaf, task)
      and picks.any(
        pick => supply_of_pick(pick, find_bid(pick.bid_name()), tree, leaf) is :in_lump_sum
      )
  }
}

// The pick has an extra of this name for the task at this price, and doesn't take it.
spec fn offers_extra(
  pick: Pick,
  extra: ExtraName,
  task: Str,
  price: Price,
  find_bid: fn(BidName) -> Bid?,
) -> Bool {
  opaque
  extra.bid.value == pick.bid_name()
    and not pick.extras.has(extra.name)
    and find_bid(pick.bid_name()) is some(bid)
    and bid.extras.any(
      each => each.name == extra.name and each.task == task and each.price == price
    )
}
