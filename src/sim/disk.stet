// A simulated disk, which loses or tears what wasn't synced when the power is cut.
import random { Rng }
import /src/journal { Storage, StorageFailed }

// When the app is killed, what it wrote but didn't sync stays in the disk's cache.
pub type Crash = kill | power_cut

pub type Disk {
  contents: List<u8> = [],
  // This many bytes at the start are safe from a power cut.
  synced: Size = 0,
  // A crash that's to come in the middle of a save. Syncs fail for as long as there is one.
  pub planned_crash: Crash? = none,
}
  claim @synced <= @contents.size

pub fn Disk.new() -> Disk { Disk {} }

pub Disk is Storage {
  fn read(self) -> List<u8> { @contents }

  fn write_from(edit self, offset: Size, bytes: [u8]) {
    @contents.truncate(offset)
    @contents.extend(bytes)
    @synced = min(@synced, offset)
  }

  fn sync(edit self) {
    if @planned_crash is not none { fail StorageFailed {} }
    @synced = @contents.size
  }
}

// What a power cut does to the bytes that weren't synced.
type Tear = kept | lost | cut_short | garbled

pub fn Disk.cut_power(edit self, edit rng: Rng) {
  // This is what the journal's claims assume of a disk.
  claim (old @contents)[..old @synced].is_prefix_of(@contents)

  if @synced == @contents.size { return }

  somewhere = rng.between(@synced, @contents.size - 1)
  match Tear.all[rng.below(Tear.all.size)] {
    :kept => {}
    :lost => @contents.truncate(@synced)
    :cut_short => @contents.truncate(somewhere)
    :garbled => @contents[somewhere] = u8(rng.below(256))
  }

  @synced = @contents.size
}
