// Works out a file's SHA-256 while other work goes on. A hash can't be shared among cores, and
// takes longer than all the rest of an inspection does on the others. So one core does nothing
// else, and the others read the file for it between their own jobs.
import cores
import tasks
import ./fingerprint { Fingerprint, Hasher, segment_size }
import ./source { Source }

// How many segments may be read ahead of the hash. They have to last while a band is worked on.
const read_ahead = 12

const has_room = tasks.Notify.new()

// `taken` counts the segments that the hash has reached, and `claimed` those that are at least
// being read. `ready` has the ones that are waiting, and `spare` the buffers to use again. The hash
// pauses when no job is left, unless it `is_finishing`.
pub type Progress {
  paused: Hasher = Hasher.new(),
  segments: Size,
  taken: Size = 0,
  claimed: Size = 0,
  ready: Map<Size, List<u8>> = Map(),
  spare: List<List<u8>> = [],
  jobs_left: Int = 0,
  is_finishing: Bool = false,
}

pub locked port Hashing = Progress {
  resume,
  resume_to_end,
  pause,
  paused_hasher,
  end_job,
  is_running,
  is_running_low,
  claim_segment,
  spare_buffer,
  hand_in,
  take_segment,
}

// What a core is given to do.
type Role = hash | run_job(Size) | read

pub fn start(file: Source) -> Progress { Progress { segments: file.size().ceil_div(segment_size) } }

// Returns `job(x)` for each item, like `cores.map`, and hashes the file for as long as that takes.
// It's inline so that a caller's proof can see that each job is run.
pub inline fn map<T: Any, R: Copy + Owned, E: Copy>(
  file: Source,
  items: [T],
  job: concurrent fn(T) -> R fails E,
) -> List<R> {
  claim if succeeds { result.size == items.size }

  hasher = Hashing.resume(items.size)

  // The cores take these in order. So the hash starts first, and a core only turns to reading for
  // it once there's no job left to take.
  roles = [Role.hash] + List.filled_by(items.size, i => Role.run_job(i)) + [:read]
  results = cores.map(roles, role => {
    match role {
      :hash => hash(file, hasher)
      :read => keep_reading(file)
      :run_job(i) => {
        read_segments(file)
        result = job(items[i])
        Hashing.end_job()
        return some(result)
      }
    }

    none
  })

  spec all = results
  prove every k, result in all { (result is not none) == (1 <= k <= items.size) }
  var done = List<R>()
  for k, result in take results {
    invariant done.size == (k - 1).clamp(0, items.size)

    if take result is some(value) { done.push(value) }
  }

  done
}

// The same, for one job.
pub fn run<R: Copy + Owned, E: Copy>(file: Source, job: concurrent fn() -> R fails E) -> R {
  var results = map(file, [0], _ => job())
  results.pop() else panic("a job has a result")
}

// Hashes the rest of the file.
pub fn finish(file: Source) -> Fingerprint {
  claim if succeeds { fingerprint.is_hex(result.sha256) }

  hasher = Hashing.resume_to_end()
  _ = cores.map([Role.hash, :read], role => {
    if role is :hash { hash(file, hasher) } else { keep_reading(file) }
  })

  Hashing.paused_hasher().finish()
}

// This never waits. If a segment isn't ready, it reads that itself.
fn hash(file: Source, take hasher: Hasher) {
  var running = hasher, segment = List<u8>()
  while Hashing.take_segment(edit segment) is some((number, is_read)) {
    if not is_read { read_segment(file, number, edit segment) }
    running.add_segment(segment)
  }

  Hashing.pause(running)
}

fn keep_reading(file: Source) {
  while has_room.wait_until(() => Hashing.is_running_low() or not Hashing.is_running())
      and Hashing.is_running() {
    read_segments(file)
  }
}

fn read_segments(file: Source) {
  while Hashing.claim_segment() is some(number) {
    var segment = Hashing.spare_buffer()
    read_segment(file, number, edit segment)
    Hashing.hand_in(number, segment)
  }
}

fn read_segment(file: Source, number: Size, edit buffer: List<u8>) {
  size = min(segment_size, file.size() - number * segment_size)
  buffer.grow_to(size, 0)
  buffer.truncate(size)
  file.read(number * segment_size, edit buffer)
}

fn Progress.resume(edit self, jobs: Size) -> Hasher {
  @jobs_left = jobs
  @paused
}

fn Progress.resume_to_end(edit self) -> Hasher {
  @is_finishing = true
  @paused
}

fn Progress.pause(edit self, take hasher: Hasher) {
  @paused = hasher
  has_room.wake_all()
}

fn Progress.paused_hasher(self) -> Hasher { @paused }
fn Progress.end_job(edit self) { @jobs_left -= 1 }
fn Progress.is_running(self) -> Bool { (@jobs_left > 0 or @is_finishing) and @taken < @segments }

fn Progress.is_running_low(self) -> Bool {
  @claimed < @segments and @claimed - @taken <= read_ahead / 2
}

// Returns the number of a segment for the caller to read and hand in.
fn Progress.claim_segment(edit self) -> Size? {
  if @claimed >= min(@segments, @taken + read_ahead) { return none }
  @claimed += 1
  @claimed - 1
}

fn Progress.spare_buffer(edit self) -> List<u8> { @spare.pop() else [] }

fn Progress.hand_in(edit self, number: Size, take bytes: List<u8>) {
  if number >= @taken { @ready.put(number, bytes) } else { @spare.push(bytes) }
}

// Returns the next segment's number, and whether it was ready. If so, it takes the place of
// `buffer`.
fn Progress.take_segment(edit self, edit buffer: List<u8>) -> (Size, Bool)? {
  if not @is_running() { return none }
  number = @taken
  @taken += 1
  @claimed = max(@claimed, @taken)
  if @is_running_low() { has_room.wake_all() }
  ready = @ready.swap_remove(number) else return (number, false)
  @spare.push(replace(edit buffer, ready))
  (number, true)
}
