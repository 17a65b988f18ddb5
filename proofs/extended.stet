// What adding an extension to a notice can do to a customer's statement.
part of linked

// `long` is `short`, except that the notice at `which` has one more extension, at position `added`.
pub spec fn is_extended(short: Records, long: Records, which: Int, added: Int) -> Bool {
  identical(long, Records { ..short, notices: long.notices })
    and 0 <= which < short.notices.size
    and long.notices.size == short.notices.size
    and has_one_more(long.notices[which], short.notices[which], added)
    and every at, notice in short.notices { at == which or identical(long.notices[at], notice) }
}

spec fn has_one_more(long: records.Notice, short: records.Notice, added: Int) -> Bool {
  identical(long, records.Notice { ..short, extensions: long.extensions })
    and long.is_in_order()
    and 0 <= added < long.listed_extensions().size
    and identical(long.listed_extensions().without(added), short.listed_extensions())
}

// The end before that of the extension at `added`, which for the first is the notice's own.
spec fn replaced_end(notice: records.Notice, added: Int) -> Int {
  (notice.listed_extensions().get(added - 1)?.end else notice.end).to_parts().0
}

// Adding an extension never makes a customer's downtime or credit larger.
pub proof fn extending_never_pays_more(
  before: Account,
  after: Account,
  customer: Customer,
  short: Records,
  long: Records,
  which: Int,
  added: Int,
) {
  require is_extended(short, long, which, added), before.period == after.period
  require is_account_of(before, customer, short), is_account_of(after, customer, long)
  claim after.statement().downtime_seconds <= before.statement().downtime_seconds
  claim after.statement().credit <= before.statement().credit

  prove every second: Int { warns_no_more(short, long, customer, second) } by {
    extending_warns_of_more(customer, short, long, which, added, second)
  }

  warning_less_pays_no_less(after, before, customer, long, short)
}

// An extension changes nothing in a timeline before the end that it replaces.
pub proof fn extending_changes_nothing_earlier(
  before: Account,
  after: Account,
  customer: Customer,
  short: Records,
  long: Records,
  which: Int,
  added: Int,
  second: Second,
) {
  require is_extended(short, long, which, added), before.period == after.period
  require is_account_of(before, customer, short), is_account_of(after, customer, long)
  require second < replaced_end(long.notices[which], added)
  claim compared.timelines_agree(before.statement().timeline, after.statement().timeline, second)

  prove every earlier: Int, so_far: Int {
    if earlier <= second {
      phases.excuses(before.contract, earlier, so_far)
        == phases.excuses(after.contract, earlier, so_far)
    }
  } by {
    account_agrees(before, customer, short, earlier, so_far)
    account_agrees(after, customer, long, earlier, so_far)
    extending_warns_of_more(customer, short, long, which, added, earlier)
  }

  account_agrees(before, customer, short, second, 0)
  account_agrees(after, customer, long, second, 0)
  extending_warns_of_more(customer, short, long, which, added, second)
  same_terms_have_same_prices(before, after, customer, customer, short, long)
  compared.same_past_has_same_timeline(before, after, second)
}

proof fn extending_warns_of_more(
  customer: Customer,
  short: Records,
  long: Records,
  which: Int,
  added: Int,
  second: Int,
) {
  require is_extended(short, long, which, added)

  spec is_earlier = second < replaced_end(long.notices[which], added)
  claim warns_no_more(short, long, customer, second)
  claim if is_earlier {
    was_warned(customer, long, second) == was_warned(customer, short, second)
  }

  if short.plans.get(terms_at(customer, second).plan) is some(plan) {
    window_only_grows(
      short.notices[which],
      long.notices[which],
      added,
      plan.min_notice.seconds,
      second,
    )
  }
}

// If the extension was in time, so was the one that it follows, since that was sent no later.
proof fn window_only_grows(
  short: records.Notice,
  long: records.Notice,
  added: Int,
  min_notice: Int,
  second: Int,
) {
  require has_one_more(long, short, added)
  claim if is_in_window(short, min_notice, second) { is_in_window(long, min_notice, second) }
  claim if second < replaced_end(long, added) {
    is_in_window(long, min_notice, second) == is_in_window(short, min_notice, second)
  }
}
