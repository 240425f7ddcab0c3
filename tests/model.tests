// A slow, obvious volume, written from the spec. It keeps no totals. It makes each change on a
// copy, and then looks over the whole of that copy for a broken rule.

pub type Route = List<Text>

pub data Limits { ceiling: Int?, guarantee: Int }

// `may_be_over_by` is how far over its ceiling the change that's being judged may leave it.
pub data Folder { route: Route, limits: Limits? = none, may_be_over_by: Int = 0 }

// `file` is a position in `sizes`, which are in bytes.
pub data Name { route: Route, file: Int }

pub data Model {
  capacity: Int,
  block_size: Int,
  folders: List<Folder> = [Folder { route: [] }],
  names: List<Name> = [],
  sizes: List<Int> = [],
}

pub type Action =
  | make_dir(Route)
  | create_file(Route)
  | link(Route, Route)
  | remove(Route)
  | resize(Route, Size)
  | set_limits(Route, Limits?)
  | downgrade(Route, Limits)
  | hand_over(Route, Route, Size)
  | move(Route, Route)
  | replace(Route, Route)

// `invalid` is any refusal that isn't about budgets.
pub type Outcome =
  | done
  | invalid
  | split
  | not_peers
  | more_than_guaranteed
  | over_ceiling(Lack)
  | breaks_guarantee(Lack)

// The folder whose ceiling is too low, or none for the volume, and by how many blocks.
pub data Lack { at: Route?, blocks: Int }

pub fn parent_of(route: [Text]) -> [Text] { route[..route.size - 1] }

pub fn is_under(route: [Text], top: [Text]) -> Bool { route.first_items(top.size) == top }

pub fn Model.perform(edit self, action: Action) -> Outcome {
  if action is :hand_over(giver, taker, blocks) {
    if not @are_peers(giver, taker) { return :not_peers }
    if blocks > @guarantee_at(giver) { return :more_than_guaranteed }
  }

  var next = @draft()
  if not next.change(action) { return :invalid }
  if next.has_split_file() { return :split }
  if next.lack_of_room() is some(refusal) { return refusal }
  self = next
  :done
}

// A copy to try a change on, in which each folder may be as far over as it is now.
fn Model.draft(self) -> Model {
  Model {
    ..self,
    folders: @folders.map(folder => Folder { ..folder, may_be_over_by: @over_by(folder) }),
  }
}

// Makes the change whatever the budgets say. Returns false if it makes no sense.
fn Model.change(edit self, action: Action) -> Bool {
  match action {
    :make_dir(route) => {
      if @has(route) { return false }
      @folders.push(Folder { route })
    }
    :create_file(route) => {
      if @has(route) { return false }
      @names.push(Name { route, file: @sizes.size })
      @sizes.push(0)
    }
    :link(from, to) => {
      file = @file_at(from) else return false
      if @has(to) { return false }
      @names.push(Name { route: to, file })
    }
    :remove(route) => {
      if not @has(route) or @routes().count(other => is_under(other, route)) > 1 { return false }
      @folders.retain(folder => folder.route != route)
      @names.retain(name => name.route != route)
    }
    :resize(route, size) => {
      file = @file_at(route) else return false
      @sizes[file] = size
    }
    :set_limits(route, limits) => {
      if limits is some(given) and given.guarantee > (given.ceiling else given.guarantee) {
        return false
      }

      for edit folder in @folders {
        if folder.route == route { folder = Folder { route, limits } }
      }
    }
    :downgrade(route, limits) => {
      if not @change(:set_limits(route, limits)) { return false }
      for edit folder in @folders {
        if folder.route == route { folder.may_be_over_by = Int.max_value() }
      }
    }
    :hand_over(giver, taker, blocks) => {
      for edit folder in @folders {
        if edit folder.limits is some(limits) {
          if folder.route == giver { limits.guarantee -= blocks }
          if folder.route == taker { limits.guarantee += blocks }
          if limits.guarantee > (limits.ceiling else limits.guarantee) { return false }
        }
      }
    }
    :move(from, to) => {
      if not @has(from) { return false }
      if from == to { return true }
      if @has(to) or is_under(to, from) { return false }
      for edit folder in @folders { folder.route = rerouted(folder.route, from, to) }
      for edit name in @names { name.route = rerouted(name.route, from, to) }
    }
    :replace(from, to) => {
      if from != to and @file_at(from) is not none { @names.retain(name => name.route != to) }
      return @change(:move(from, to))
    }
  }

  true
}

fn rerouted(route: [Text], from: [Text], to: [Text]) -> Route {
  if is_under(route, from) { to + route[from.size..] } else { route }
}

pub fn Model.routes(self) -> List<Route> {
  @folders.map(folder => folder.route) + @names.map(name => name.route)
}

fn Model.has(self, route: [Text]) -> Bool { @routes().any(other => other == route) }

fn Model.file_at(self, route: [Text]) -> Int? {
  @names.first_where(name => name.route == route)?.file
}

fn Model.limits_at(self, route: [Text]) -> Limits? {
  (try @folders.first_where(folder => folder.route == route)).limits
}

pub fn Model.guarantee_at(self, route: [Text]) -> Int { @limits_at(route)?.guarantee else 0 }

// The nearest folder above this one that has a budget.
fn Model.budget_around(self, route: [Text]) -> Route? {
  for size in reverse 0..route.size {
    if @limits_at(route[..size]) is not none { return copy route[..size] }
  }

  none
}

pub fn Model.are_peers(self, one: [Text], other: [Text]) -> Bool {
  one != other
    and @limits_at(one) is not none
    and @limits_at(other) is not none
    and @budget_around(one) == @budget_around(other)
}

fn Model.blocks(self, file: Int) -> Int { @sizes[file].ceil_div(@block_size) }

// What the files with a name in this folder take, counting each once.
pub fn Model.used(self, top: [Text]) -> Int {
  files = Set.of(@names.filter(name => is_under(name.route, top)).map(name => name.file))
  files.keys().sum(file => @blocks(file))
}

// What the files take that have a name in this folder and another outside it.
pub fn Model.shared(self, top: [Text]) -> Int {
  inside = Set.of(@names.filter(name => is_under(name.route, top)).map(name => name.file))
  outside = Set.of(@names.filter(name => not is_under(name.route, top)).map(name => name.file))
  inside.intersection(outside).keys().sum(file => @blocks(file))
}

// Whether some budget has one of a file's names, but not all of them.
fn Model.has_split_file(self) -> Bool {
  @folders.any(
    folder => folder.limits is not none and @names.any(one => @names.any(other => {
      one.file == other.file
        and is_under(one.route, folder.route)
        and not is_under(other.route, folder.route)
    }))
  )
}

// What this folder would hold if everyone in it wrote just enough to use up their guarantees.
pub fn Model.owed(self, top: Folder) -> Int {
  var total = @used(top.route)
  for inner in @folders {
    if inner.route.size == top.route.size + 1 and is_under(inner.route, top.route) {
      total += @owed(inner) - @used(inner.route)
    }
  }

  max(total, top.limits?.guarantee else 0)
}

// A folder's own guarantee is within its ceiling, so it makes no difference here.
pub fn Model.over_by(self, folder: Folder) -> Int {
  ceiling = folder.limits?.ceiling else return 0
  max(@owed(folder) - ceiling, 0)
}

// The folders at or below this one that are over, as paths: the furthest over first, then by path.
pub fn Model.who_is_over(self, top: [Text]) -> List<(Text, Int)> {
  @folders
    .filter(folder => is_under(folder.route, top) and @over_by(folder) > 0)
    .map(folder => ("/" + folder.route.join("/"), @over_by(folder)))
    .sorted_by(((path, blocks)) => (-blocks, path))
}

// Returns none if every promise can be kept at once, and otherwise the innermost ceiling in the
// way.
fn Model.lack_of_room(self) -> Outcome? {
  for folder in @folders.sorted_by(folder => -folder.route.size) {
    ceiling = folder.limits?.ceiling else continue
    if @over_by(folder) > folder.may_be_over_by {
      return @lack_under(folder, ceiling, folder.route)
    }
  }

  @lack_under(@folders[0], @capacity, none)
}

fn Model.lack_under(self, folder: Folder, ceiling: Int, at: Route?) -> Outcome? {
  lack = Lack { at, blocks: @owed(folder) - ceiling }
  if lack.blocks <= 0 { return none }
  if @used(folder.route) > ceiling { :over_ceiling(lack) } else { :breaks_guarantee(lack) }
}

// Whether a new file of this many blocks could be written in this folder.
pub fn Model.fits(self, route: [Text], blocks: Int) -> Bool {
  var next = @draft()
  next.names.push(Name { route: route + ["new file"], file: @sizes.size })
  next.sizes.push(blocks * @block_size)
  next.lack_of_room() is none
}
