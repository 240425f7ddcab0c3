// Times the calls on volumes of more and more files. Every file is in the one folder that's moved,
// ten to a subfolder, and the budgets around it are always the same.
import tenantfs { Budget, Dir, File, Volume }
import extra/timing

data Scene { volume: Volume, project: Dir, other_tenant: Dir, leaf: Dir, file: File }

fn build(file_count: Int) -> Scene {
  var volume = Volume.new(1 << 40)
  tenant = volume.make_dir(volume.root, "tenant")
  other_tenant = volume.make_dir(volume.root, "other")
  project = volume.make_dir(tenant, "project")
  for dir in [tenant, other_tenant, project] { volume.set_budget(dir, Budget { ceiling: 1 << 30 }) }

  work = volume.make_dir(project, "work")
  var leaf = work
  for number in 0..file_count {
    if number % 10 == 0 { leaf = volume.make_dir(work, "{number}") }
    volume.resize(volume.create_file(leaf, "{number}"), 10_000)
  }

  file = volume.create_file(leaf, "hot")
  Scene { volume, project, other_tenant, leaf, file }
}

fn measure(file_count: Int) {
  started = Clock.monotonic()
  var scene = build(file_count)
  Console.print("{file_count.with_commas()} files, made in {Clock.monotonic() - started}")

  dirs = timing.inputs([scene.leaf, scene.project])
  sizes = timing.inputs([4096, 65_536])
  other = timing.inputs([scene.other_tenant])
  report = timing.run(timing.Options { time_per_case: 200ms, rounds: 20 }, (edit bench) => {
    bench.time("available", dirs, dir => scene.volume.available(dir))
    bench.time("resize", sizes, size => scene.volume.resize(scene.file, size))
    bench.time("check the folder's move", other, to => {
      scene.volume.check_move(scene.project, "work", to, "work")
    })

    bench.time("move a file and back", other, to => {
      scene.volume.move(scene.leaf, "hot", to, "hot")
      scene.volume.move(to, "hot", scene.leaf, "hot")
    })

    bench.time("move the folder and back", other, to => {
      scene.volume.move(scene.project, "work", to, "work")
      scene.volume.move(to, "work", scene.project, "work")
    })
  })

  Console.print(report.text())
}

fn main() {
  for file_count in [1_000, 1_000_000, 10_000_000] { measure(file_count) }
}
