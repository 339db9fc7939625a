// Proves how a choice's total compares with others, by making the real calls. Nothing calls this
// code. The proofs leave out a bid that names a task under an extra, which is never accepted.
import ../bid { Bid, BidName, Extra, OpenedBid }
import ../choice { Choice, Pick }
import ../comparison
import ../figures { figure_in, offers_give_same_figures }
import ../money { Price }
import ../overrides { Overrides }
import ../reports
import ../scope
import ../stand_ins { cents_for, cents_of, for_job, StandIn }
import ../supply { best_of, is_gap, is_no_worse, supply_of_terms }
import ../work { Estimates, Name, Tree }
import ./choice_dues

// In a job with one trade, choosing one bid with no extras gives that bid's adjusted total.
pub fn one_bid_gets_its_adjusted_total(
  tree: Tree,
  estimates: Estimates,
  overrides: Overrides,
  bids: [OpenedBid],
  entry: Size,
  bidder: Name,
) -> ProofOnly<Bool> fails nothing {
  claim result

  if tree.tasks.first()?.end != tree.tasks.size { return proof_only(true) }
  own = bids.get(entry)?.bid else return proof_only(true)
  rows = comparison.compare(tree, estimates, overrides, 0, bids).bids
  stand_ins = for_job(tree, estimates, overrides, _ => bids)
  chosen = Choice { picks: [Pick { bidder, trade: tree.tasks[0].key }] }
  report = reports.for_choice(chosen, tree, estimates, stand_ins, _ => own) catch _ {
    return proof_only(true)
  }

  spec terms = own.written_terms(tree)
  spec supplies = choice.supplies_of_picks(chosen.picks, tree, _ => own)
  offers = bids.map(opened => opened.bid.offer(tree))
  proof {
    prove tree.tasks[0].parent is none
    prove every task, cents in cents_of(stand_ins) {
      figures = offers.filter_map(offer => figure_in(tree, offer.terms, task))
      cents == cents_for(tree, estimates, overrides, figures, task)
    } by {
      offers_give_same_figures(tree, bids, offers, task)
    }

    comparison.own_figures_are_unused(
      tree,
      estimates,
      overrides,
      0,
      bids,
      offers,
      cents_of(stand_ins),
      entry,
    )
    prove own.terms_with(tree, chosen.picks[0].extras) == terms
    prove own.extras.filter(extra => chosen.picks[0].extras.has(extra.name)).is_empty()
    prove own.cents_with(chosen.picks[0].extras) == own.lump_sum.units
    prove report.price == own.lump_sum
    prove every task, supply in supplies {
      supply == supply_of_terms(tree, terms, terms, task)
    } by {
      spec each = chosen.picks.map(pick => choice.supply_of_pick(pick, own, tree, task))
      prove each == [supply_of_terms(tree, terms, terms, task)] and supply == best_of(each)
      prove is_no_worse(supply, each[0])
    }

    if scope.has_whole_extras(tree, terms) {
      choice_dues.agrees_with_ranking(
        tree,
        terms,
        supplies,
        cents_of(stand_ins),
        0,
        tree.tasks.size,
      )
      prove report.total.units
        == own.lump_sum.units
          + choice_dues.total(tree, supplies, cents_of(stand_ins), 0, tree.tasks.size)
      prove report.total.units
        == comparison.total_due(tree, estimates, overrides, 0, own, bids.without(entry))
    }
  }

  proof_only(
    not scope.has_whole_extras(tree, terms) or every row in rows {
      if comparison.is_row_for(row, tree, estimates, overrides, 0, bids, entry) {
        row.adjusted_total == report.total
      }
    }
  )
}

// Taking one more deduction lowers a choice's total by just its amount, and taking any other extra
// never lowers it. That's why the search for recommendations needn't try sets of them.
pub fn only_a_deduction_lowers_a_total(
  tree: Tree,
  estimates: Estimates,
  stand_ins: [StandIn?],
  bids: Map<BidName, Bid>,
  chosen: Choice,
  at: Size,
  extra: Extra,
) -> ProofOnly<Bool> fails nothing {
  require stand_ins.size == tree.tasks.size
  claim result

  compare_with_one_more(tree, estimates, stand_ins, chosen, at, extra, name => bids.get(name))
}

// The steps share one `find_bid`, since it's slow to prove that two closures are the same.
fn compare_with_one_more(
  tree: Tree,
  estimates: Estimates,
  stand_ins: [StandIn?],
  chosen: Choice,
  at: Size,
  extra: Extra,
  find_bid: fn(BidName) -> Bid?,
) -> ProofOnly<Bool> fails nothing {
  require stand_ins.size == tree.tasks.size
  claim result

  pick = chosen.picks.get(at) else return proof_only(true)
  own = find_bid(pick.bid_name()) else return proof_only(true)

  // An accepted bid's extras have different names.
  if own.extras.filter(each => each.name == extra.name) != [extra] or pick.extras.has(extra.name) {
    return proof_only(true)
  }

  var more = copy chosen
  more.picks[at].extras.push(extra.name)
  before = reports.for_choice(chosen, tree, estimates, stand_ins, find_bid) catch _ {
    return proof_only(true)
  }

  after = reports.for_choice(more, tree, estimates, stand_ins, find_bid) catch _ {
    return proof_only(true)
  }

  terms = own.offer(tree).terms
  proof {
    own.takes_one_more(tree, pick.extras, more.picks[at].extras, extra)
    prove after.price.units == before.price.units + extra.price.units
    spec was = choice.supplies_of_picks(chosen.picks, tree, find_bid)
    spec now = choice.supplies_of_picks(more.picks, tree, find_bid)
    spec size = tree.tasks.size
    prove before.total.units
      == before.price.units + choice_dues.total(tree, was, cents_of(stand_ins), 0, size)
    prove after.total.units
      == after.price.units + choice_dues.total(tree, now, cents_of(stand_ins), 0, size)
    if extra.price < 0 {
      owes_the_same(tree, find_bid, chosen.picks, more.picks, at, own)
      prove after.total.units == before.total.units + extra.price.units
    } else if scope.has_whole_extras(tree, terms) {
      spec task = if extra.task is some(key) { tree.position_of(key) } else { -1 }
      owes_no_less(
        tree,
        cents_of(stand_ins),
        find_bid,
        chosen.picks,
        more.picks,
        at,
        own,
        task,
        extra.price,
      )
      prove before.total.units <= after.total.units
    }
  }

  proof_only(
    if extra.price < 0 {
      after.price == before.price + extra.price and after.total == before.total + extra.price
    } else {
      not scope.has_whole_extras(tree, terms) or before.total <= after.total
    }
  )
}

// The pick at `at` has taken a deduction, which changes none of its terms.
proof fn owes_the_same(
  tree: Tree,
  find_bid: fn(BidName) -> Bid?,
  picks: [Pick],
  more: [Pick],
  at: Size,
  own: Bid,
) {
  require at < picks.size == more.size
  require every i, pick in picks { i == at or more[i] == pick }
  require find_bid(picks[at].bid_name()) == own, find_bid(more[at].bid_name()) == own
  require own.terms_with(tree, picks[at].extras) == own.terms_with(tree, more[at].extras)

  spec was = choice.supplies_of_picks(picks, tree, find_bid)
  spec now = choice.supplies_of_picks(more, tree, find_bid)
  claim now == was
}

// The pick at `at` has taken an extra for the task at this position, which is -1 if it has no task.
proof fn owes_no_less(
  tree: Tree,
  stand_in_cents: [Int],
  find_bid: fn(BidName) -> Bid?,
  picks: [Pick],
  more: [Pick],
  at: Size,
  own: Bid,
  task: Int,
  price: Price,
) {
  require at < picks.size == more.size, -1 <= task < tree.tasks.size == stand_in_cents.size
  require every i, pick in picks { i == at or more[i] == pick }
  require find_bid(picks[at].bid_name()) == own, find_bid(more[at].bid_name()) == own

  spec before = own.terms_with(tree, picks[at].extras)
  spec after = own.terms_with(tree, more[at].extras)

  require every other in 0..tree.tasks.size {
    if other == task {
      before[other] == :extra(price) and after[other] == :included(price)
    } else {
      after[other] == before[other]
        and (not tree.is_within(other, task) or after[other] is :unmentioned)
    }
  }

  spec was = choice.supplies_of_picks(picks, tree, find_bid)
  spec now = choice.supplies_of_picks(more, tree, find_bid)
  claim choice_dues.total(tree, was, stand_in_cents, 0, tree.tasks.size)
    <= choice_dues.total(tree, now, stand_in_cents, 0, tree.tasks.size) + price.units

  prove every other in 0..tree.tasks.size {
    if tree.is_within(other, task) {
      not is_gap(tree, now, other) and (now[other] is :in_lump_sum) == (was[other] is :in_lump_sum)
    } else {
      now[other] == was[other]
    }
  } by {
    spec each_was =
      picks.map(pick => choice.supply_of_pick(pick, find_bid(pick.bid_name()), tree, other))
    spec each_now =
      more.map(pick => choice.supply_of_pick(pick, find_bid(pick.bid_name()), tree, other))
    if tree.is_within(other, task) {
      prove scope.is_included(tree, after, other) and is_no_worse(now[other], each_now[at])
      prove every i in 0..picks.size {
        (each_now[i] is :in_lump_sum) == (each_was[i] is :in_lump_sum)
      }

      prove (now[other] is :in_lump_sum) == each_now.has(:in_lump_sum)
      prove (was[other] is :in_lump_sum) == each_was.has(:in_lump_sum)
    } else {
      prove scope.is_included(tree, after, other) == scope.is_included(tree, before, other)
      prove each_now == each_was
    }
  }

  if task >= 0 {
    choice_dues.extra_saves_at_most_its_price(
      tree,
      was,
      now,
      stand_in_cents,
      task,
      price,
      0,
      tree.tasks.size,
    )
  } else {
    prove now == was
  }
}
