// Times a vendor's busy day: 2,000 tenants, 2,000,000 files and 20,000,000 calls. Pass another
// number of tenants to scale it all.
import ./day
import ./vendor { Vendor }

fn main() {
  tenant_count = Env.args().first()?.to_int() else 2000
  started = Clock.monotonic()
  var vendor = Vendor.new(tenant_count)
  Log.line("made the volume in {Clock.monotonic() - started}")

  report = day.run(edit vendor)
  Log.line("made the calls in {report.time}")
  Console.print("{report.calls} calls, {report.refused} refused, digest {report.digest}")
}
