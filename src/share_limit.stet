// What a customer may do with shares. Contracts and cash are always allowed.
import big { Integer }
import ./position { Holding }

pub type ShareLimit = any_shares | no_short_shares | no_shares

pub spec fn ShareLimit.permits(self, shares: Int) -> Bool {
  (self is :any_shares or shares >= 0) and (self is not :no_shares or shares == 0)
}

pub spec fn ShareLimit.is_kept_by(self, position: [Holding]) -> Bool {
  every holding in position {
    if holding.asset is :share { @permits(holding.quantity.value()) }
  }
}

pub fn ShareLimit.allows(self, shares: Integer) -> Bool {
  claim result == @permits(shares.value())

  match self {
    :any_shares => true
    :no_short_shares => shares.sign() >= 0
    :no_shares => shares.is_zero()
  }
}
