// The limits that say what counts as a fault.
import big { Nat }
import cli
import ./fraction { Fraction, Ratio }
import ./seed { Share }

pub data Limits {
  close: KinshipLimit = half_siblings,  // the least kinship that's too close
  min_partners: Count = 3,              // how many other clones each tree needs pollen from
  max_share: Percent = 20,              // how much of the seed one clone may supply
}

pub type Hundredths = Decimal(2)
pub type Percent = Hundredths where 0 <= it <= 100, "must be from 0 to 100"

pub type Count = Int where it >= 0

pub Limits is cli.Cli {
  close as "--close KINSHIP", min_partners as "--min-partners N", max_share as "--max-share PERCENT"
}

// The least kinship that's too close. It's above 0 and at most 1.
pub data KinshipLimit { top: Int, bottom: Int } where 0 < top <= bottom

pub const half_siblings = KinshipLimit { top: 1, bottom: 8 }

pub KinshipLimit is Shown {
  fn text(self) -> Text { "{@top}/{@bottom}" }
}

pub KinshipLimit is FromText {
  misfit = "must be above 0 and at most 1, as in 1/8 or 0.125"

  fn read(text: Str) -> KinshipLimit? {
    (top, bottom) = try parse_ratio(text)
    if not 0 < top <= bottom { return none }
    common = top.gcd(bottom)
    KinshipLimit { top: top / common, bottom: bottom / common }
  }
}

type FineDecimal = Decimal(18)

fn parse_ratio(text: Str) -> (Int, Int)? {
  (top, some(bottom)) =
    text.cut('/') else return ((try FineDecimal.read(text)).units, FineDecimal(1).units)
  (try top.to_int(), try bottom.to_int())
}

pub spec fn KinshipLimit.is_reached_by(self, kinship: Ratio) -> Bool {
  kinship.top * @bottom >= @top * kinship.bottom
}

pub fn KinshipLimit.is_too_close(self, kinship: Fraction) -> Bool {
  claim result == @is_reached_by(kinship.ratio())

  scaled_kinship = kinship.numerator.mul(Nat.from_u64(u64(@bottom)))
  scaled_kinship.compare(Nat.from_u64(u64(@top)).shl(kinship.exponent)) >= 0
}

pub proof fn comparison_is_exact(limit: KinshipLimit, kinship: Fraction, ratio: Ratio) {
  require kinship.equals(ratio)
  claim limit.is_reached_by(kinship.ratio()) == limit.is_reached_by(ratio)
}

// The limit is in hundredths of a percent, so all the seed is 10,000 of its units.
pub spec fn is_over(share: Ratio, limit: Percent) -> Bool {
  share.top * 10_000 > limit.units * share.bottom
}

pub fn exceeds(share: Share, limit: Percent) -> Bool {
  claim result == is_over(share.ratio(), limit)

  i128(share.part) * Percent(100).units > i128(share.whole) * limit.units
}

// A share in hundredths of a percent, with a half rounded up.
pub spec fn printed_hundredths(share: Ratio) -> Int {
  if share.bottom <= 0 { 0 } else { (20_000 * share.top + share.bottom) / (2 * share.bottom) }
}

// The share as it's printed.
pub fn rounded_percent(share: Share) -> Hundredths {
  claim result.units == printed_hundredths(share.ratio())

  if share.part == 0 { return 0 }
  Percent(100).mul_div(share.part, share.whole, :half_up)
    else panic("a part is no more than the whole")
}
