import tasks
import tenantfs { Budget, Dir, File, Volume }
import ./helpers { add_budget, add_file }

const image_size = 107_374_182_400

// A tenant on a 100 GiB plan has one file of that size, and has written nothing in it.
fn with_disk_image() -> (Volume, Dir, File) {
  var volume = Volume.stamped(1, 1 << 33)
  acme = add_budget(edit volume, volume.root, "acme", Budget { ceiling: 26_214_400 })
  image = add_file(edit volume, acme, "disk.img", image_size)
  (volume, acme, image)
}

test "reading all of a 100 GiB file is refused, and the volume carries on" {
  (volume, acme, image) = with_disk_image()
  tasks.isolated(limits: tasks.Limits { memory: 64 << 20 }, () => {
    expect volume.read(image, 0, volume.size_of(image)) fails refusal
      and "{refusal}" == "a read can't return more than 2^30 bytes"
  })

  expect volume.used(acme) == 26_214_400 and volume.read(image, 0, 4) == [0; 4]
}
