// What a customer may do with shares. Contracts and cash are always allowed.
import big { Integer }

pub type ShareLimit = any_shares | no_short_shares | no_shares

pub fn ShareLimit.allows(self, shares: Integer) -> Bool {
  match self {
    :any_shares => true
    :no_short_shares => shares.sign() >= 0
    :no_shares => shares.is_zero()
  }
}
