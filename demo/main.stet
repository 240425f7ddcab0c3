// A vendor with 1,000 blocks and two customers, one of whom writes all that it can.
import tenantfs { Budget, Dir, Refusal, Volume }

fn show(volume: Volume, dirs: [Dir]) {
  Console.print("\n  folder        ceiling  guarantee  used  can write")
  for dir in dirs {
    budget = volume.budget(dir) else Budget {}
    ceiling = if budget.ceiling is some(blocks) { "{blocks}" } else { "-" }
    var row = "  {volume.path_of(dir).pad_end(12)}{ceiling.pad_start(9)}"
    row.add("{budget.guarantee}".pad_start(11))
    row.add("{volume.used(dir)}".pad_start(6))
    row.add("{volume.available(dir)}".pad_start(11))
    Console.print(row)
  }

  Console.print("")
}

fn attempt(what: Str, action: fn() fails Refusal) {
  action() catch refusal {
    Console.print("{what}: refused, since {refusal}")
    return
  }

  Console.print("{what}: done")
}

fn main() {
  var volume = Volume.new(1000)
  block = volume.block_size

  // Acme is promised 400 blocks, and keeps 250 of them for its web site.
  acme = volume.make_dir(volume.root, "acme")
  volume.set_budget(acme, Budget { ceiling: 600, guarantee: 400 })
  web = volume.make_dir(acme, "web")
  volume.set_budget(web, Budget { guarantee: 250 })
  logs = volume.make_dir(acme, "logs")
  volume.set_budget(logs, Budget { ceiling: 100 })
  bolt = volume.make_dir(volume.root, "bolt")
  volume.set_budget(bolt, Budget { guarantee: 200 })
  Console.print("Nothing has been written yet.")
  show(volume, [acme, web, logs, bolt])

  dump = volume.create_file(bolt, "dump")
  attempt("Bolt writes 600 blocks", () => volume.resize(dump, 600 * block))
  attempt("Bolt writes one more byte", () => volume.append(dump, "!"))
  video = volume.create_file(web, "video")
  attempt("Acme's site writes 240 blocks", () => volume.resize(video, 240 * block))
  show(volume, [acme, web, logs, bolt])

  attempt("Acme moves the video to its logs", () => volume.move(web, "video", logs, "video"))
  attempt("Bolt links to the video", () => volume.link(video, bolt, "video"))
  attempt("Acme hands its site to Bolt", () => volume.move(acme, "web", bolt, "web"))
  attempt("Bolt cuts its dump to 350 blocks", () => volume.resize(dump, 350 * block))
  attempt("Acme hands its site to Bolt", () => volume.move(acme, "web", bolt, "web"))
  show(volume, [acme, logs, bolt, web])
}
