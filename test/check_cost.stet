// Rule 6, on the public calls: a check takes as long in a crowded volume as in a bare one that has
// the same enclosing budgets. Any walk over the crowd would take a hundred times as long.
import tenantfs { Budget, Dir, File, Refusal, Volume }
import ./helpers { best_times, verify }

const rounds = 40
const calls_per_round = 2000
const max_slowdown = 5

type Check =
  | available
  | used
  | reserved
  | overage
  | refused_write
  | refused_budget
  | refused_downgrade
  | handover
  | refused_handover
  | file_move
  | folder_move
  | refused_folder_move

// `work` is a plain folder in `project`, and has `file`. `full` has a ceiling of 0. `giver` and
// `taker` are budgets in `project` too, and `giver` has filled all but one block of its guarantee.
data Scene {
  volume: Volume,
  project: Dir,
  work: Dir,
  file: File,
  roomy: Dir,
  full: Dir,
  giver: Dir,
  taker: Dir,
}

fn bare() -> Scene {
  var volume = Volume.new(1 << 30)
  tenant = volume.make_dir(volume.root, "tenant")
  project = volume.make_dir(tenant, "project")
  roomy = volume.make_dir(volume.root, "roomy")
  full = volume.make_dir(volume.root, "full")
  for dir in [tenant, project, roomy] { volume.set_budget(dir, Budget { ceiling: 1 << 20 }) }
  volume.set_budget(full, Budget { ceiling: 0 })
  work = volume.make_dir(project, "work")
  file = volume.create_file(work, "file")
  volume.resize(file, 1)

  (giver, taker) = (volume.make_dir(project, "giver"), volume.make_dir(project, "taker"))
  volume.set_budget(giver, Budget { guarantee: 600_001 })
  volume.set_budget(taker, Budget {})
  volume.resize(volume.create_file(giver, "file"), 600_000 * volume.block_size)
  Scene { volume, project, work, file, roomy, full, giver, taker }
}

// Makes a line of plain folders, and writes at the bottom of it.
fn dig(edit volume: Volume, top: Dir, depth: Int) {
  var dir = top
  for _ in 0..depth { dir = volume.make_dir(dir, "deep") }
  file = volume.create_file(dir, "file")
  for size in [5000, 50_000] { volume.resize(file, size) }
}

// Fills a folder with files, hard links, folders and budgets.
fn fill(edit volume: Volume, top: Dir) {
  for number in 0..5000 {
    dir = volume.make_dir(top, "dir {number}")
    file = volume.create_file(top, "file {number}")
    volume.resize(file, 1)
    if number % 2 == 0 {
      volume.link(file, dir, "link")
    } else {
      volume.set_budget(dir, Budget { guarantee: 1 })
    }
  }
}

fn Scene.check(edit self, check: Check) -> Int fails Refusal {
  match check {
    :available => return @volume.available(@work)
    :used => return @volume.used(@work)
    :reserved => return @volume.reserved(@work)
    :overage => return @volume.overage(@project)
    :refused_write => @volume.resize(@file, 1 << 40)
    :refused_budget => @volume.set_budget(@work, Budget { guarantee: 1 << 25 })
    :refused_downgrade => @volume.downgrade(@work, Budget { guarantee: 1 << 25 })
    :handover => {
      @volume.hand_over(@giver, @taker, 1)
      @volume.hand_over(@taker, @giver, 1)
    }
    :refused_handover => @volume.hand_over(@giver, @taker, 600_000)
    :file_move => @volume.check_move(@work, "file", @roomy, "moved")
    :folder_move => @volume.check_move(@project, "work", @roomy, "moved")
    :refused_folder_move => @volume.move(@project, "work", @full, "moved")
  }

  1
}

fn Scene.time(edit self, check: Check) -> Duration {
  var total = 0
  started = Clock.monotonic()
  for _ in 0..calls_per_round {
    total += @check(check) catch :over_ceiling(_) | :breaks_guarantee(_) { -1 }
  }

  elapsed = Clock.monotonic() - started
  verify(check.name, (total < 0) == check.name.starts_with("refused"))
  elapsed
}

fn compare(crowd: Str, add_crowd: fn(edit Scene) fails Refusal) {
  var quiet = bare(), crowded = bare()
  add_crowd(edit crowded)
  for check in Check.all {
    (usual, best) = best_times(rounds, () => quiet.time(check), () => crowded.time(check))

    // The slack covers a check that's too quick to time.
    if best > usual * max_slowdown + 20us {
      Log.line("{check.name} took {best} and not {usual}, with {crowd}")
      panic("a check's time depends on what doesn't enclose it")
    }
  }
}

fn main() {
  for depth in [990, 20_000] {
    compare(
      "writes {depth} down another branch",
      (edit scene) => dig(edit scene.volume, scene.project, depth),
    )
    compare(
      "writes {depth} down the folder",
      (edit scene) => dig(edit scene.volume, scene.work, depth),
    )
  }

  compare("a crowd inside the folder", (edit scene) => fill(edit scene.volume, scene.work))
  compare("a crowd beside the folder", (edit scene) => fill(edit scene.volume, scene.project))
  compare("a crowd at the destination", (edit scene) => fill(edit scene.volume, scene.roomy))
  compare("a crowd in the giver", (edit scene) => fill(edit scene.volume, scene.giver))
  compare("a crowd in the root", (edit scene) => fill(edit scene.volume, scene.volume.root))
}
