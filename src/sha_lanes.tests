import random
import sha256

test "each lane gives std's digest of its own message" (size: u8, seed: u64) {
  var rng = random.new(seed), padded = List<u8>(), states = [first_state; lanes]
  messages = List.filled_by(lanes, _ => List.filled_by(size, _ => u8(rng.below(256))))
  blocks = (Int(size) + 9).ceil_div(block_size)
  for message in messages {
    padded.extend(message)
    padded.push(0x80)
    padded.grow_by(blocks * block_size - size - 9, 0)
    padded.put_be64(u64(size) * 8)
    padded.extend("not hashed")
  }

  add_blocks(edit states, padded, blocks)
  for lane, message in messages {
    expect states[lane].flat_map(word => copy word.be_bytes()[..]) == sha256.sha256(message)[..]
  }
}
