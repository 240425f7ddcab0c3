type Few = u32 where it < 5

test "each parent has the children that joined it and haven't left" (steps: List<(Few, Few)>) {
  var siblings = Siblings.new(), parents = Map<u32, u32>()
  siblings.add_parent(4)
  for (parent, child) in steps {
    if parents.swap_remove(child) is some(former) {
      siblings.leave(former, child)
    } else {
      siblings.join(parent, child)
      parents[child] = parent
    }

    for each_parent in 0..5 {
      var children = List<u32>()
      siblings.each(u32(each_parent), found => children.push(found))
      expect children.sorted() == parents.filter((_, its) => its == each_parent).keys().sorted()
    }
  }
}
