// An account, read in hours or in shares. Only this file turns one into the other, and each amount
// that it gives out says which it is.
import ./accounts { Account, Line }
import ./calendar { Quarters }
import ./shares { Percent, Shares }

pub type Unit = hours | shares

pub type Reading = in_hours(Account) | in_shares(Shares, stay: Quarters)

pub type Amount =
  | hours(Quarters)
  | share(Percent)
  | no_share          // There's no stay yet to have a share of.
  | all_of(Quarters)  // The foot of an account in shares, where the stay keeps its hours.

pub fn of(account: Account, unit: Unit) -> Reading {
  match unit {
    :hours => :in_hours(account)
    :shares => :in_shares(shares.of(account.counted), account.stay)
  }
}

pub fn Reading.on(self, line: Line) -> Amount {
  match (self, line) {
    (:in_hours(account), :foot(_)) => :hours(account.stay)
    (:in_hours(account), _) => :hours(line.part_of(account.counted))
    (:in_shares(_, 0), :foot(_)) => :hours(0)
    (:in_shares(_, 0), _) => :no_share
    (:in_shares(_, stay), :foot(_)) => :all_of(stay)
    (:in_shares(split, _), _) => :share(line.part_of(split))
  }
}

// Puts amounts of one unit in order.
pub fn Amount.rank(self) -> Int {
  match self {
    :hours(length) => length
    :share(points) => Int(points)
    :no_share => 0
    :all_of(_) => 100
  }
}
