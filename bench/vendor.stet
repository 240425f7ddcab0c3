// A vendor's volume at the start of a busy day, and what the vendor's own program remembers of it.
import random { Rng }
import tenantfs { Budget, Dir, File, Volume }

pub const max_file_size = 200_000

const projects_per_tenant = 5
const files_per_project = 200
const logs_per_project = 5
const max_depth = 6

// A project has 40 plain folders. Two are shelves, which stay where they are. On those are three
// boxes, which get moved, and the rest nest inside the boxes.
pub const shelves_per_project = 2
const boxes_per_project = 3
const folders_per_project = 40

// These all refer to each other by their positions in the Vendor's lists.
pub data Tenant { dir: Dir, projects: List<u32> = [] }
pub data Project { dir: Dir, tenant: u32, first_shelf: u32, groups: List<u32> = [] }
pub data Folder { dir: Dir, group: u32 }
pub data Document { file: File, folder: u32, number: u32 }

// A run of folders that are always in the same project: its shelves, or a box and all that's in it.
pub data Group { project: u32, first: u32, count: u32 }
pub data MovableBox { group: u32, shelf: u32 }

pub data Vendor {
  volume: Volume,
  rng: Rng,
  tenants: List<Tenant> = [],
  projects: List<Project> = [],
  groups: List<Group> = [],
  boxes: List<MovableBox> = [],
  folders: List<Folder> = [],
  documents: List<Document> = [],
  logs: List<File> = [],
  next_number: u32 = 0,
}

pub fn document_name(number: Int) -> Text {
  match number % 8 {
    0..=3 => "img_{number}.png"
    4..=6 => "invoice-{number}.pdf"
    else => "minutes of meeting {number}.txt"
  }
}

pub fn Vendor.new(tenant_count: Size) -> Vendor {
  var vendor = Vendor { volume: Volume.new(tenant_count * 40_000), rng: random.new(1) }
  for _ in 0..tenant_count { vendor.add_tenant() }
  vendor
}

pub fn Vendor.add_document(edit self, folder: Int) -> File {
  file = @volume.create_file(@folders[folder].dir, document_name(@next_number))
  @documents.push(Document { file, folder: u32(folder), number: @next_number })
  @next_number += 1
  file
}

fn Vendor.add_tenant(edit self) {
  tenant = @tenants.size
  @tenants.push(Tenant { dir: @volume.make_dir(@volume.root, "tenant-{tenant}") })
  is_full = @rng.chance(0.1)
  for _ in 0..projects_per_tenant { @add_project(tenant, is_full) }
  @limit(@tenants[tenant].dir, is_full)
}

fn Vendor.add_project(edit self, tenant: Int, is_tenant_full: Bool) {
  project = @projects.size
  first = @folders.size
  dir = @volume.make_dir(@tenants[tenant].dir, "project-{project}")
  @projects.push(Project { dir, tenant: u32(tenant), first_shelf: u32(first) })
  @tenants[tenant].projects.push(u32(project))

  shelves = @add_group(project, shelves_per_project)
  for shelf in 0..shelves_per_project { @add_folder(dir, "shelf-{shelf}", shelves) }
  for left in reverse 1..=boxes_per_project {
    room = first + folders_per_project - @folders.size
    count = if left == 1 { room } else { @rng.between(4, room - 4 * left) }
    @add_box(project, first + @rng.below(shelves_per_project), count)
  }

  // A full budget's files start out small, so that the day's resizes keep it full.
  is_full = @rng.chance(0.1)
  @add_files(first, if is_full or is_tenant_full { max_file_size / 2 } else { max_file_size })
  @limit(dir, is_full)
}

fn Vendor.add_group(edit self, project: Int, count: Int) -> u32 {
  group = u32(@groups.size)
  @groups.push(Group { project: u32(project), first: u32(@folders.size), count: u32(count) })
  @projects[project].groups.push(group)
  group
}

fn Vendor.add_folder(edit self, parent: Dir, name: Str, group: u32) {
  @folders.push(Folder { dir: @volume.make_dir(parent, name), group })
}

fn Vendor.add_box(edit self, project: Int, shelf: Int, count: Int) {
  first = @folders.size
  group = @add_group(project, count)
  @add_folder(@folders[shelf].dir, "box-{@boxes.size}", group)
  @boxes.push(MovableBox { group, shelf: u32(shelf) })

  var depths: List<Int> = [2]
  while depths.size < count {
    parent = @rng.below(depths.size)
    if depths[parent] == max_depth { continue }
    @add_folder(@folders[first + parent].dir, "folder-{depths.size}", group)
    depths.push(depths[parent] + 1)
  }
}

fn Vendor.add_files(edit self, first_folder: Int, max_size: Int) {
  for number in 0..files_per_project {
    folder = first_folder + @rng.below(folders_per_project)
    if number < logs_per_project {
      @logs.push(@volume.create_file(@folders[folder].dir, "events-{@logs.size}.log"))
      continue
    }

    file = @add_document(folder)
    @volume.resize(file, @rng.below(max_size + 1))

    // Half of the links are close to the file, and the others anywhere in its project.
    if number % 200 == 50 {
      @link(file, @folder_in(@folders[folder].group))
    } else if number % 200 == 150 {
      @link(file, first_folder + @rng.below(folders_per_project))
    }
  }
}

fn Vendor.link(edit self, file: File, folder: Int) {
  @volume.link(file, @folders[folder].dir, "link-{@next_number}")
}

pub fn Vendor.folder_in(edit self, group: Int) -> Int {
  @groups[group].first + @rng.below(@groups[group].count)
}

// Gives a directory a budget that suits what it holds.
pub fn Vendor.limit(edit self, dir: Dir, is_full: Bool) {
  held = @volume.used(dir) + @volume.reserved(dir)
  ceiling = if is_full { held } else { held * 3 }
  guarantee = min(held * @rng.between(50, 120) / 100, ceiling)
  @volume.set_budget(dir, Budget { ceiling, guarantee })
}
