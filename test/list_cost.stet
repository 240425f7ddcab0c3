// Rule 11: listing who is over takes as long among 2,000 tenants as when the three that are over
// are alone. That holds even after all the others have been over too.
import tenantfs { Budget, Dir, Refusal, Volume }
import ./helpers { best_times, verify }

const tenant_count = 2000
const files_each = 1000
const small_plan = Budget { ceiling: 400 }

const rounds = 60
const calls_per_round = 100
const max_slowdown = 2

fn is_left_over(number: Int) -> Bool { number is 7 | 1000 | 1999 }

fn add_tenant(edit volume: Volume, number: Int) -> Dir fails Refusal {
  dir = volume.make_dir(volume.root, "tenant {number}")
  volume.set_budget(dir, Budget { ceiling: 2 * files_each, guarantee: 100 })
  for file in 0..files_each { volume.resize(volume.create_file(dir, "{file}"), 1) }
  if is_left_over(number) { volume.downgrade(dir, small_plan) }
  dir
}

fn cut_until_it_fits(edit volume: Volume, tenant: Dir) fails Refusal {
  for name in volume.list(tenant) {
    if volume.overage(tenant) == 0 { return }
    if volume.lookup(tenant, name) is :file(file) { volume.resize(file, 0) }
  }
}

fn time_list(volume: Volume) -> Duration fails Refusal {
  var listed = 0
  started = Clock.monotonic()
  for _ in 0..calls_per_round { listed += volume.overages(volume.root).size }
  elapsed = Clock.monotonic() - started
  verify("three tenants are over", listed == 3 * calls_per_round)
  elapsed
}

fn compare(bare: Volume, crowded: Volume, crowd: Str) fails Refusal {
  (usual, best) = best_times(rounds, () => time_list(bare), () => time_list(crowded))
  Log.line("{calls_per_round} lists took {best} with {crowd}, and {usual} without")
  if best > usual * max_slowdown { panic("the list's time depends on folders that aren't over") }
}

fn main() {
  var bare = Volume.new(1 << 30), crowded = Volume.new(1 << 30), others = List<Dir>()
  for number in 0..tenant_count {
    tenant = add_tenant(edit crowded, number)
    if is_left_over(number) { _ = add_tenant(edit bare, number) } else { others.push(tenant) }
  }

  compare(bare, crowded, "other tenants")

  for tenant in others { crowded.downgrade(tenant, small_plan) }
  verify("all are over", crowded.overages(crowded.root).size == tenant_count)
  for tenant in others { cut_until_it_fits(edit crowded, tenant) }
  compare(bare, crowded, "others that were over")
}
