// Room that a tenant gives back is memory that's given back. However its files were written and
// however they're cut, what's left takes little, though together they once took gigabytes.
import tasks
import tenantfs { File, Volume }
import ./helpers { Trials }

const limits = tasks.Limits { memory: 12 << 20 }
const file_count = 800
const writes = 4096

// `stride` is the bytes from one write to the next.
table Shape | stride: Size {
  dense     | 1 << 10
  gappy     | 1 << 15
  scattered | 1 << 20
  backward  | 1 << 10
}

type Cut = at_once | gradually | removed

fn fill(edit volume: Volume, file: File, shape: Shape) {
  for step in 0..writes {
    volume.write(
      file,
      shape.stride * if shape == :backward { writes - 1 - step } else { step },
      "x",
    )
  }
}

fn fill_and_cut(shape: Shape, cut: Cut) {
  var volume = Volume.stamped(1, 1 << 30)
  for number in 0..file_count {
    file = volume.create_file(volume.root, "{number}")
    fill(edit volume, file, shape)

    // Two of the writes are kept.
    match cut {
      :at_once => volume.resize(file, shape.stride + 1)
      :gradually => for step in reverse 1..writes by 64 {
        volume.resize(file, step * shape.stride + 1)
      }
      :removed => volume.remove(volume.root, "{number}")
    }
  }
}

// The files all have bytes before any is removed, so none takes over what a removed one had.
fn fill_and_remove_old_files() {
  var volume = Volume.stamped(1, 1 << 30)
  for number in 0..file_count {
    volume.append(volume.create_file(volume.root, "{number}"), "x")
  }

  for name in volume.list(volume.root) {
    fill(edit volume, volume.open_file(name), :dense)
    volume.remove(volume.root, name)
  }
}

// What stays includes a wide gap, which is no reason to keep room for the far-off writes that go.
fn cut_back_to_a_gap() {
  var volume = Volume.stamped(1, 1 << 30)
  for number in 0..file_count {
    file = volume.create_file(volume.root, "{number}")
    for offset in [0, 256 << 10] { volume.write(file, offset, "x") }
    for step in 1..=700 { volume.write(file, step << 20, "x") }
    volume.resize(file, (1 << 20) + 1)
  }
}

fn main() -> u8 {
  var trials = Trials.new()
  trials.run("old files, removed", limits, fill_and_remove_old_files)
  trials.run("files cut back to a gap", limits, cut_back_to_a_gap)
  for shape in Shape.all {
    for cut in Cut.all {
      trials.run("{shape.name} files, {cut.name}", limits, () => fill_and_cut(shape, cut))
    }
  }

  trials.failures
}
