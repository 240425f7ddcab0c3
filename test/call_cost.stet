// No one call may stall the volume. On one that's wide, deep and linked all at once, a call that
// visits each thing a few times takes milliseconds, and one that multiplies two of those sizes
// takes many seconds.
import random { Rng }
import tenantfs { Budget, Dir, File, Refusal, Volume }

const size = 50_000
const time_limit = 3s

// A folder with `size` subfolders side by side, and a line of as many that ends at `bottom`.
data Pile { name: Text, parent: Dir, top: Dir, bottom: Dir, file: File }

type Call =
  | move_folder
  | move_file
  | link
  | remove
  | set_budget
  | clear_budget
  | resize
  | available
  | list
  | follow_path

// Each subfolder has a file that's also named in the last pile, so all of them are tied together.
fn add_piles(edit volume: Volume) -> List<Pile> {
  var piles = List<Pile>()
  for name in ["a", "b", "c", "d"] {
    top = volume.make_dir(volume.root, name)
    var bottom = top
    for number in 0..size {
      file = volume.create_file(volume.make_dir(top, "{number}"), "file")
      if piles.last() is some(last) {
        volume.link(file, volume.open_dir("/{last.name}/{number}"), "link")
      }

      bottom = volume.make_dir(bottom, "deep")
    }

    file = volume.create_file(bottom, "file {name}")
    piles.push(Pile { name, parent: volume.root, top, bottom, file })
  }

  piles
}

fn make(call: Call, edit volume: Volume, edit pile: Pile, dir: Dir, edit rng: Rng) fails Refusal {
  match call {
    :move_folder => {
      volume.move(pile.parent, pile.name, dir, pile.name)
      pile.parent = dir
    }
    :move_file => volume.move(dir, "spare", pile.bottom, "spare", :replace)
    :link => volume.link(pile.file, dir, "spare")
    :remove => volume.remove(dir, "spare")
    :set_budget => volume.set_budget(dir, Budget { guarantee: rng.below(100) })
    :clear_budget => volume.clear_budget(dir)
    :resize => volume.resize(pile.file, rng.below(1 << 20))
    :available => _ = volume.available(dir)
    :list => _ = volume.list(dir)
    :follow_path => _ = volume.open_dir(volume.path_of(dir))
  }
}

fn main() {
  var volume = Volume.new(1 << 30), rng = random.new(1), made = Set<Call>(), slowest = 0s
  var piles = add_piles(edit volume)
  dirs = piles.map(pile => pile.top) + piles.map(pile => pile.bottom) + [volume.root]
  for _ in 0..60 {
    for call in Call.all {
      (position, dir) = (rng.below(piles.size), dirs[rng.below(dirs.size)])
      started = Clock.monotonic()
      {
        make(call, edit volume, edit piles[position], dir, edit rng)
        made.add(call)
      } catch :into_itself | :link_across_budgets | :not_found | :already_exists {}

      slowest = max(slowest, Clock.monotonic() - started)
      if slowest > time_limit {
        Log.line("{call.name} took {slowest}")
        panic("one call stalled the volume")
      }
    }
  }

  Log.line("the slowest call took {slowest}")
  if made.size < Call.all.size { panic("a kind of call was always refused") }
}
