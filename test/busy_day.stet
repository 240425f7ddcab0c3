// Plays the whole busy day. The digest is the one that the plain version of the package gave.
import ../bench/day
import ../bench/vendor { Vendor }

fn main() {
  var vendor = Vendor.new(2000)
  report = day.run(edit vendor)
  if report.digest != 6_334_621_172_865_004_816 { panic("the day's answers have changed") }
}
