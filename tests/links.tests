import tenantfs { Budget }
import ./helpers { add_budget, add_file, volume_of }

test "a linked file is charged once, until its last name goes" {
  var volume = volume_of(10)
  first = volume.make_dir(volume.root, "first")
  second = volume.make_dir(volume.root, "second")
  file = add_file(edit volume, first, "a", 10)
  volume.link(file, second, "b")
  expect volume.used(volume.root) == 10 and volume.open_file("/second/b") == file

  volume.remove(first, "a")
  expect volume.used(first) == 0 and volume.used(second) == 10 and volume.size_of(file) == 10
  volume.remove(second, "b")
  expect volume.used(volume.root) == 0
  expect volume.size_of(file) fails :stale_handle
}

test "a link into another budget is refused, even one inside or around the file's own" {
  var volume = volume_of(10)
  acme = add_budget(edit volume, volume.root, "acme", Budget {})
  bolt = add_budget(edit volume, volume.root, "bolt", Budget {})
  web = add_budget(edit volume, acme, "web", Budget {})
  file = volume.create_file(acme, "a")
  expect volume.link(file, each(bolt, web, volume.root), "b") fails :link_across_budgets
}

test "neither a move nor a new budget can split a file's names" {
  var volume = volume_of(10)
  bolt = add_budget(edit volume, volume.root, "bolt", Budget {})
  work = volume.make_dir(volume.root, "work")
  deep = volume.make_dir(work, "deep")
  volume.link(add_file(edit volume, deep, "a", 3), volume.root, "b")
  expect volume.move(deep, "a", bolt, "a") fails :link_across_budgets
  expect volume.move(volume.root, "work", bolt, "work") fails :link_across_budgets
  expect volume.set_budget(each(work, deep), Budget {}) fails :link_across_budgets

  // Once the folder has both names, it can go.
  volume.move(volume.root, "b", work, "b")
  volume.move(volume.root, "work", bolt, "work")
  expect volume.used(bolt) == 3
}

test "a folder is tied down exactly while it has some of a file's names but not all" (
  picks: List<Pick>,
) {
  var volume = volume_of(10), has_name = [true, false, false, false, false, false]
  dirs = List.filled_by(6, i => volume.make_dir(volume.root, "{i}"))
  elsewhere = add_budget(edit volume, volume.root, "elsewhere", Budget {})
  file = add_file(edit volume, dirs[0], "a", 7)
  for pick in picks {
    if has_name[pick] and has_name.count(named => named) == 1 { continue }
    if has_name[pick] { volume.remove(dirs[pick], "a") } else { volume.link(file, dirs[pick], "a") }
    has_name[pick] = not has_name[pick]

    expect dirs.sum(dir => volume.used(dir)) == 7
    for i in 0..6 {
      is_tied = volume.check_move(volume.root, "{i}", elsewhere, "x") fails :link_across_budgets
      expect is_tied == (has_name[i] and has_name.count(named => named) > 1)
      expect has_name[i] or volume.used(dirs[i]) == 0
    }
  }
}

type Pick = Int where 0 <= it < 6
