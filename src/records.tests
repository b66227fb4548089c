import system { FakeDisk }

with Fs, Disk, FileInfo, FileControl = FakeDisk.new()

test "stars are read back from where they were written" (before: List<Star>, after: List<Star>) {
  file = io.create_new("stars", replacing: none)
  write(file, before.size, after)
  write(file, 0, before)

  var stars = List<Star>()
  read(file, before.size, after.size, edit stars)
  read(file, 0, before.size, edit stars)
  expect stars == after + before
}

test "a file that's been cut short is a failure, and not fewer stars" (star: Star) {
  file = io.create_new("stars", replacing: none)
  write(file, 0, [star, star])
  file.resize(2 * record_size - 1)

  var stars = List<Star>()
  expect read(file, 0, 2, edit stars) fails io.Error { reason: :changed, .. }
}
