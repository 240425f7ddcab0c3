// Making and removing things, over and over, takes no more memory as it goes on. Each history here
// holds little at any time, and runs under a limit that a leak of one byte a round would break.
import random { Rng }
import tasks
import tenantfs { Budget, Dir, File, Refusal, Volume }
import ./helpers { Trials }

const limits = tasks.Limits { memory: 256 << 10 }

table Habit | rounds: Int {
  files     | 5_000_000
  links     | 5_000_000
  folders   | 5_000_000
  overages  | 1_000_000
  anything  | 300_000
}

type Call =
  | make_dir
  | create_file
  | link
  | write
  | resize
  | move
  | remove
  | set_budget
  | downgrade
  | clear_budget

fn repeat(habit: Habit) {
  var volume = Volume.stamped(1, 1 << 40), rng = random.new(1), made = Set<Call>()
  tenant = volume.make_dir(volume.root, "acme")
  volume.set_budget(tenant, Budget { ceiling: 1 << 39, guarantee: 100 })
  kept = volume.create_file(tenant, "kept")
  scratch = volume.make_dir(tenant, "scratch")
  for round in 0..habit.rounds {
    match habit {
      :files => {
        _ = volume.create_file(tenant, "tmp")
        volume.remove(tenant, "tmp")
      }
      :links => {
        volume.link(kept, tenant, "tmp")
        volume.remove(tenant, "tmp")
      }
      :folders => {
        _ = volume.make_dir(tenant, "t{round}")
        volume.move(tenant, "t{round}", tenant, "done")
        volume.remove(tenant, "done")
      }
      :overages => {
        dir = volume.make_dir(tenant, "tmp")
        volume.resize(volume.create_file(dir, "file"), 1)
        volume.downgrade(dir, Budget { ceiling: 0 })
        volume.remove(dir, "file")
        volume.remove(tenant, "tmp")
      }
      :anything => {
        make_a_mess(edit volume, scratch, edit rng, edit made)
        clear_out(edit volume, scratch)
      }
    }
  }

  if habit == :anything and made.size < Call.all.size { panic("a kind of call was always refused") }
}

// Makes random calls in a folder, with names of every length that hardly ever come again.
fn make_a_mess(edit volume: Volume, top: Dir, edit rng: Rng, edit made: Set<Call>) {
  var dirs: List<Dir> = [top]
  for _ in 0..rng.below(60) {
    call = Call.all[rng.below(Call.all.size)]
    {
      make(call, edit volume, edit dirs, edit rng)
      made.add(call)
    } catch _ {}  // A refused call mustn't leave anything behind either.
  }
}

fn make(call: Call, edit volume: Volume, edit dirs: List<Dir>, edit rng: Rng) fails Refusal {
  (dir, to) = (dirs[rng.below(dirs.size)], dirs[rng.below(dirs.size)])
  fresh = "{rng.below(1 << 30)}".pad_end(rng.below(30))
  existing = any_name(volume, dir, edit rng) else fresh
  offset = rng.below(1 << rng.below(40))
  match call {
    :make_dir => dirs.push(volume.make_dir(dir, fresh))
    :create_file => _ = volume.create_file(dir, fresh)
    :link => volume.link(file_named(volume, dir, existing), to, fresh)
    :write => volume.write(file_named(volume, dir, existing), offset, "data")
    :resize => volume.resize(file_named(volume, dir, existing), offset)
    :move => {
      new_name = if rng.chance(0.5) { fresh } else { any_name(volume, to, edit rng) else fresh }
      volume.move(dir, existing, to, new_name, :replace)
    }
    :remove => volume.remove(dir, existing)
    :set_budget => volume.set_budget(dir, Budget { guarantee: rng.below(10) })
    :downgrade => volume.downgrade(dir, Budget { ceiling: rng.below(10) })
    :clear_budget => volume.clear_budget(dir)
  }
}

fn any_name(volume: Volume, dir: Dir, edit rng: Rng) -> Text? { rng.choice(volume.list(dir)) }

fn file_named(volume: Volume, dir: Dir, name: Str) -> File fails Refusal {
  :file(file) = volume.lookup(dir, name) else fail Refusal.not_a_file
  file
}

// allow(may-not-terminate): a mess is less than 60 folders deep.
fn clear_out(edit volume: Volume, dir: Dir) fails Refusal {
  for name in volume.list(dir) {
    if volume.lookup(dir, name) is :dir(inner) { clear_out(edit volume, inner) }
    volume.remove(dir, name)
  }
}

fn main() -> u8 {
  var trials = Trials.new()
  for habit in Habit.all { trials.run(habit.name, limits, () => repeat(habit)) }
  trials.failures
}
