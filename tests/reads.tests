import tasks
import tenantfs { Budget, Dir, File, Volume, max_read_size }
import ./helpers { add_budget, add_file }

const image_size = 107_374_182_400

// A tenant on a 100 GiB plan has one file of that size, and has written nothing in it.
fn with_disk_image() -> (Volume, Dir, File) {
  var volume = Volume.stamped(1, 1 << 33)
  acme = add_budget(edit volume, volume.root, "acme", Budget { ceiling: 26_214_400 })
  image = add_file(edit volume, acme, "disk.img", image_size)
  (volume, acme, image)
}

test "reading all of a 100 GiB file is refused, and the volume carries on" {
  (volume, acme, image) = with_disk_image()
  tasks.isolated(limits: tasks.Limits { memory: 64 << 20 }, () => {
    expect volume.read(image, 0, volume.size_of(image)) fails refusal
      and refusal == :read_too_large
      and "{refusal}" == "a read can't return more than 2^30 bytes"
  })

  expect volume.used(acme) == 26_214_400 and volume.read(image, 0, 4) == [0; 4]
}

// test/large.stet makes the largest read that's allowed.
test "a read of one byte more than the limit is refused, and not cut short" {
  (volume, _, image) = with_disk_image()
  expect max_read_size == 1_073_741_824
  expect volume.read(image, 0, 1_073_741_825) fails :read_too_large
}

test "only the bytes that would be returned count toward the limit" {
  var (volume, _, image) = with_disk_image()
  expect volume.read(image, 107_374_182_395, 1 << 56) == [0; 5]
  expect volume.read(image, each(107_374_182_400, 1 << 56), 1 << 56).is_empty()
  expect volume.read(image, 106_300_440_575, 1 << 56) fails :read_too_large

  note = volume.create_file(volume.root, "note")
  volume.append(note, "hello")
  expect volume.read(note, 0, 1 << 56) == "hello".bytes
}

test "a huge read through a stale handle is refused as stale" {
  var (volume, acme, image) = with_disk_image()
  volume.remove(acme, "disk.img")
  expect volume.read(image, 0, image_size) fails :stale_handle

  // The same goes once another huge file has taken its place.
  _ = add_file(edit volume, acme, "disk.img", image_size)
  expect volume.read(image, 0, image_size) fails :stale_handle
}
