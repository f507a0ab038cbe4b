// Double-entry bookkeeping for a firm that buys and sells on credit.
import time { Date }

pub type Money = Decimal(2)

// An amount without its sign.
pub spec fn size_of(amount: Money) -> Money {
  if amount < 0 { -amount } else { amount }
}

// What goods are billed at, before tax.
pub type Net = Money where 0.01 <= it <= 100_000_000

pub type Side = sale | purchase
pub type Account = receivables | payables | tax | sales | purchases

// An amount on one side of an account. The other side is 0.
pub data Posting { account: Account, debit: Money = 0, credit: Money = 0 }

const tax_percent = 20

pub fn tax_on(net: Net) -> Money {
  net.mul_div(tax_percent, 100, :half_up) else panic("tax is less than the amount")
}

// Only this module can make an entry or change one, so no planted error can unbalance it.
pub type Entry {
  pub readonly date: Date,
  pub readonly side: Side,
  pub readonly party: Text,
  pub readonly net: Net,
  pub readonly postings: List<Posting>,
}
  claim @postings.sum(posting => posting.debit) == @postings.sum(posting => posting.credit)

pub Entry is Equal

pub fn Entry.new(date: Date, side: Side, party: Str, net: Net) -> Entry {
  tax = tax_on(net)
  postings: List<Posting> = match side {
    :sale => [
      Posting { account: :receivables, debit: net + tax },
      Posting { account: :sales, credit: net },
      Posting { account: :tax, credit: tax },
    ]
    :purchase => [
      Posting { account: :purchases, debit: net },
      Posting { account: :tax, debit: tax },
      Posting { account: :payables, credit: net + tax },
    ]
  }

  Entry { date, side, party, net, postings }
}

// A sale adds to the profit of the year that it's dated in, and a purchase takes away from it.
pub spec fn gain(side: Side, net: Money, date: Date, year: Int) -> Money {
  if date.year != year { return 0 }
  match side {
    :sale => net
    :purchase => -net
  }
}

pub spec fn total_gain(entries: [Entry], year: Int) -> Money {
  entries.sum(entry => gain(entry.side, entry.net, entry.date, year))
}

// What these entries add to the profit of `year`.
pub fn profit(entries: [Entry], year: Int) -> Money {
  claim result == total_gain(entries, year)

  entries.sum(entry => {
    if entry.date.year != year { 0 } else if entry.side is :sale { entry.net } else { -entry.net }
  })
}

// What these postings debit to an account, less what they credit to it.
spec fn moved(postings: [Posting], account: Account) -> Money {
  postings.sum(posting => if posting.account == account {
    posting.debit - posting.credit
  } else {
    0
  })
}

spec fn balance_of(entries: [Entry], account: Account, year: Int) -> Money {
  entries.sum(entry => if entry.date.year == year { moved(entry.postings, account) } else { 0 })
}

// The balance of each account after the entries of `year`.
pub fn trial_balance(entries: [Entry], year: Int) -> List<Posting> {
  claim result.sum(line => line.debit) == result.sum(line => line.credit)
  claim result.map(line => line.account) == Account.all
  claim every line in result {
    line.debit - line.credit == balance_of(entries, line.account, year)
  }

  var balances: List<Money> = List.filled(Account.all.size, 0)
  for count, entry in entries {
    invariant balances.size == Account.all.size and balances.sum() == 0
    invariant every account: Account {
      balances[Int(account)] == balance_of(entries[..count], account, year)
    }

    if entry.date.year != year { continue }
    for at, posting in entry.postings {
      invariant balances.size == Account.all.size
      invariant balances.sum()
        == entry.postings[..at].sum(done => done.debit)
          - entry.postings[..at].sum(done => done.credit)
      invariant every account: Account {
        balances[Int(account)]
          == balance_of(entries[..count], account, year) + moved(entry.postings[..at], account)
      }

      balances[Int(posting.account)] += posting.debit - posting.credit
    }
  }

  Account.all.map(account => {
    balance = balances[Int(account)]
    if balance < 0 {
      Posting { account, credit: -balance }
    } else {
      Posting { account, debit: balance }
    }
  })
}
