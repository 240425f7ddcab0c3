// Rule 13: a run of cuts takes about as long whatever the file keeps, however much unwritten room
// goes, and in whatever order it was written. Each drawn workload is timed against a plain one,
// whose cuts are as many, and drop as many written bytes.
import random { Rng }
import tenantfs { File, Refusal, Volume }
import ./helpers { best_times }

const workload_count = 150
const max_record_size = 3000

const rounds = 12
const records_per_round = 100
const max_slowdown = 8

type Order = forward | backward | shuffled | first_comes_second | last_comes_first

// The file keeps `kept` records, whose starts are `stride` bytes apart. Each round adds some more
// and cuts them off again, and before each cut the file grows by `held` bytes.
data Workload { record_size: Size, kept: Size, stride: Size, held: Size, order: Order }

fn any_workload(edit rng: Rng) -> Workload {
  record_size = rng.between(1, max_record_size)
  Workload {
    record_size,
    kept: 1 << rng.between(8, 15),
    stride: record_size + any_distance(edit rng),
    held: any_distance(edit rng),
    order: Order.all[rng.below(Order.all.size)],
  }
}

// Every scale is as likely, from nothing to a terabyte.
fn any_distance(edit rng: Rng) -> Size { rng.below(1 << rng.between(0, 40)) }

fn Workload.plain(self) -> Workload {
  Workload { ..self, kept: 1, stride: max_record_size, held: 0, order: :forward }
}

type Writer { workload: Workload, volume: Volume, file: File, record: List<u8>, rng: Rng }

fn Writer.new(workload: Workload) -> Writer fails Refusal {
  var volume = Volume.stamped(1, 1 << 50)
  file = volume.create_file(volume.root, "file")
  record = List.filled(workload.record_size, u8(7))
  var writer = Writer { workload, volume, file, record, rng: random.new(1) }
  writer.write_records(0, workload.kept)
  writer
}

fn Writer.write_records(edit self, first: Size, count: Size) fails Refusal {
  var numbers = List.filled_by(count, i => first + i)
  match @workload.order {
    :forward => {}
    :backward => numbers.reverse()
    :shuffled => @rng.shuffle(edit numbers)
    :first_comes_second => numbers.swap(0, 1)
    :last_comes_first => numbers.swap(0, count - 1)
  }

  for number in numbers { @volume.write(@file, number * @workload.stride, @record) }
}

// For each new record, one cut drops just room, the next half of the record, and the last the rest.
fn Writer.time_round(edit self) -> Duration fails Refusal {
  first = @workload.kept
  @write_records(first, records_per_round)
  started = Clock.monotonic()
  for number in reverse first..first + records_per_round {
    for left in [@record.size, @record.size / 2, 0] {
      @volume.resize(@file, @volume.size_of(@file) + @workload.held)
      @volume.resize(@file, number * @workload.stride + left)
    }
  }

  Clock.monotonic() - started
}

fn main() -> u8 {
  var rng = random.new(1), failures = 0, worst = 0.0
  for _ in 0..workload_count {
    workload = any_workload(edit rng)
    var drawn = Writer.new(workload), plain = Writer.new(workload.plain())
    (usual, best) = best_times(rounds, () => plain.time_round(), () => drawn.time_round())
    worst = max(worst, best.float_seconds() / usual.float_seconds())
    if best > usual * max_slowdown {
      Log.line("cuts took {best}, where plain ones took {usual}: {workload}")
      failures += 1
    }
  }

  Log.line(
    "{failures} of {workload_count} were slow, and the worst took {worst.to_fixed(1)} times as long"
  )
  if failures == 0 { 0 } else { 1 }
}
