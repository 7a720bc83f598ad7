// A disk that never tore a write would let a broken recovery pass every run.

fn tear_in(after: [u8], written: [u8]) -> Tear {
  if after == written { return :kept }
  if after.is_empty() { return :lost }
  if written.starts_with(after) { :cut_short } else { :garbled }
}

test "a power cut tears an unsynced write in each way, even one over synced bytes" {
  (leftover, written) = (each("", "a torn line"), "a line that is long enough to be cut")
  var tears = List<Tear>()
  for seed in 0..100 {
    var disk = Disk(), rng = random.new(seed)
    with Storage = edit disk {
      Storage.write_from(0, "saved {leftover}")
      Storage.sync()
      Storage.write_from(6, written)
    }

    disk.cut_power(edit rng)
    tears.push(tear_in(disk.contents.strip_prefix("saved ") else panic("it was synced"), written))
  }

  expect Tear.all.all(tear => tears.count(seen => seen == tear) >= 15)
}
