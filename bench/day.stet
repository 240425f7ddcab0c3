// The calls of a vendor's busy day, scattered over all of its tenants.
import tenantfs { Dir, Refusal }
import ./vendor { Vendor, document_name, max_file_size, shelves_per_project }

// The paths that a round opens are chosen before it, off the clock, as if they came from clients.
const calls_per_round = 50_000

// `digest` sums up every answer, so two versions of the package can be compared by it.
pub data Report { digest: u64 = 0, calls: Int = 0, refused: Int = 0, time: Duration = 0s }

fn Report.note(edit self, answer: Int) { @digest = @digest *% 1_000_003 +% u64.wrap(answer) }

fn Report.note_refusal(edit self, refusal: Refusal) {
  @refused += 1
  @note(match refusal {
    :over_ceiling(shortfall) => shortfall.blocks
    :breaks_guarantee(shortfall) => -shortfall.blocks
    :link_across_budgets => 1 << 40
    else => 1 << 41
  })
}

// Makes 10,000 calls for each tenant.
pub fn run(edit vendor: Vendor) -> Report {
  var report = Report {}
  text = vendor.rng.bytes(8000)
  for _ in 0..vendor.tenants.size.ceil_div(5) {
    paths = List.filled_by(calls_per_round / 12, _ => any_path(edit vendor))
    var opened = 0
    started = Clock.monotonic()
    for _ in 0..calls_per_round {
      answer = match vendor.rng.below(1000) {
        0..=449 => resize(edit vendor)
        450..=699 => vendor.volume.available(any_folder(edit vendor))
        700..=749 => create(edit vendor)
        750..=799 => remove(edit vendor)
        800..=879 => {
          opened += 1
          vendor.volume.size_of(vendor.volume.open_file(paths[opened % paths.size]))
        }
        880..=904 => append_to_log(edit vendor, text)
        905..=929 => read_log(edit vendor)
        930..=979 => move_file(edit vendor)
        980..=998 => move_box(edit vendor)
        else => change_project(edit vendor)
      } catch refusal {
        report.note_refusal(refusal)
        continue
      }

      report.note(answer)
    }

    report.time += Clock.monotonic() - started
    report.calls += calls_per_round
  }

  for folder in vendor.folders { report.note(vendor.volume.used(folder.dir)) }
  for tenant in vendor.tenants { report.note(vendor.volume.reserved(tenant.dir)) }
  report
}

fn any_folder(edit vendor: Vendor) -> Dir {
  vendor.folders[vendor.rng.below(vendor.folders.size)].dir
}

fn any_path(edit vendor: Vendor) -> Text {
  document = vendor.documents[vendor.rng.below(vendor.documents.size)]
  "{vendor.volume.path_of(vendor.folders[document.folder].dir)}/{document_name(document.number)}"
}

fn resize(edit vendor: Vendor) -> Int {
  file = vendor.documents[vendor.rng.below(vendor.documents.size)].file
  vendor.volume.resize(file, vendor.rng.below(max_file_size + 1))
  0
}

fn create(edit vendor: Vendor) -> Int {
  _ = vendor.add_document(vendor.rng.below(vendor.folders.size))
  0
}

fn remove(edit vendor: Vendor) -> Int {
  document = vendor.documents.swap_remove(vendor.rng.below(vendor.documents.size))
  vendor.volume.remove(vendor.folders[document.folder].dir, document_name(document.number))
  0
}

fn append_to_log(edit vendor: Vendor, text: [u8]) -> Int {
  log = vendor.logs[vendor.rng.below(vendor.logs.size)]
  vendor.volume.append(log, text[vendor.rng.below(4000)..][..vendor.rng.between(50, 4000)])
  0
}

fn read_log(edit vendor: Vendor) -> Int {
  log = vendor.logs[vendor.rng.below(vendor.logs.size)]
  count = vendor.rng.between(50, 4000)
  offset = vendor.rng.below(max(vendor.volume.size_of(log) - count, 0) + 1)
  bytes = vendor.volume.read(log, offset, count)
  bytes.size + (bytes.first() else 0) + (bytes.last() else 0)
}

// Where something moves to: its own project, one of the same tenant, or any at all.
fn destination(edit vendor: Vendor, group: Int) -> Int {
  project = vendor.groups[group].project
  match vendor.rng.below(3) {
    0 => project
    1 => vendor.rng.choice(vendor.tenants[vendor.projects[project].tenant].projects) else project
    else => vendor.rng.below(vendor.projects.size)
  }
}

fn move_file(edit vendor: Vendor) -> Int {
  position = vendor.rng.below(vendor.documents.size)
  from = vendor.folders[vendor.documents[position].folder]
  name = document_name(vendor.documents[position].number)
  project = destination(edit vendor, from.group)
  group = vendor.rng.choice(vendor.projects[project].groups) else panic("it has its shelves")
  to = vendor.folder_in(group)
  if vendor.rng.chance(0.5) {
    vendor.volume.check_move(from.dir, name, vendor.folders[to].dir, name)
  } else {
    vendor.volume.move(from.dir, name, vendor.folders[to].dir, name)
    vendor.documents[position].folder = u32(to)
  }

  0
}

fn move_box(edit vendor: Vendor) -> Int {
  position = vendor.rng.below(vendor.boxes.size)
  box = vendor.boxes[position]
  name = "box-{position}"
  project = destination(edit vendor, box.group)
  shelf = vendor.projects[project].first_shelf + vendor.rng.below(shelves_per_project)
  (from, to) = (vendor.folders[box.shelf].dir, vendor.folders[shelf].dir)
  if vendor.rng.chance(0.5) {
    vendor.volume.check_move(from, name, to, name)
    return 0
  }

  vendor.volume.move(from, name, to, name)
  vendor.projects[vendor.groups[box.group].project].groups.retain(group => group != box.group)
  vendor.projects[project].groups.push(box.group)
  vendor.groups[box.group].project = u32(project)
  vendor.boxes[position].shelf = u32(shelf)
  0
}

fn change_project(edit vendor: Vendor) -> Int {
  project = vendor.rng.below(vendor.projects.size)
  if vendor.rng.chance(0.5) {
    vendor.limit(vendor.projects[project].dir, is_full: vendor.rng.chance(0.1))
    return 0
  }

  (from, to) = (vendor.projects[project].tenant, vendor.rng.below(vendor.tenants.size))
  name = "project-{project}"
  vendor.volume.move(vendor.tenants[from].dir, name, vendor.tenants[to].dir, name)
  vendor.tenants[from].projects.retain(other => other != project)
  vendor.tenants[to].projects.push(u32(project))
  vendor.projects[project].tenant = u32(to)
  0
}
