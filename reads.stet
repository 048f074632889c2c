// Reads one of the user's blocks, and checks its seal.

part of badblocks

// Returns a block's contents.
pub fn Volume.read(self, block: Int) -> List<u8> fails Problem | PowerCut uses flash.Flash {
  claim never uses Flash except [Flash.read]
  claim if 0 <= block < @block_count() {
    Flash.read(@mapping.find(@source_of(block))) called and Flash.read.calls.size == 1
  } else {
    fails Problem.no_such_block
  }

  // It returns whatever is sealed with this block's own number, and nothing else.
  claim (fails PowerCut) == (Flash.read failed PowerCut)
  claim every Flash.read(_, image) returned _ {
    if blocks.has_seal(image, block) {
      succeeds and blocks.holds(image, block, result)
    } else {
      fails Problem(problem) and problem == problem_with(image)
    }
  }

  claim if succeeds { result.size == @block_size() }

  var image = List.filled(@image.size, u8(0))
  read_sealed(@place_to_read(block), block, edit image)
  image.truncate(@block_size())
  image
}

// Like `read`, but it doesn't allocate. If it fails, `bytes` is left as it was.
pub fn Volume.read_into(edit self, block: Int, edit bytes: [u8]) fails Problem | PowerCut
    uses flash.Flash {
  claim never uses Flash except [Flash.read]
  claim if 0 <= block < @block_count() and bytes.size == @block_size() {
    Flash.read(@mapping.find(@source_of(block))) called and Flash.read.calls.size == 1
  } else {
    fails Problem.no_such_block or fails Problem.wrong_size
  }

  claim (fails PowerCut) == (Flash.read failed PowerCut)
  claim every Flash.read(_, image) returned _ {
    if blocks.has_seal(image, block) {
      succeeds and blocks.holds(image, block, bytes)
    } else {
      fails Problem(problem) and problem == problem_with(image)
    }
  }

  claim if fails { bytes == old bytes }
  claim @mapping == old @mapping and @mirror == old @mirror

  place = @place_to_read(block)
  if bytes.size != @block_size() { fail :wrong_size }
  read_sealed(place, block, edit @image)
  bytes.copy_from(@image[..bytes.size])
}

fn Volume.place_to_read(self, block: Int) -> Size fails Problem {
  if not 0 <= block < @block_count() { fail :no_such_block }
  @mapping.find(@source_of(block))
}

spec fn problem_with(unsealed: [u8]) -> Problem {
  if blocks.is_blank(unsealed) { :blank } else { :damaged }
}

fn read_sealed(place: Size, block: Size, edit image: [u8]) {
  require image.size >= seal_size, block < 1 << 31

  Flash.read(place, edit image)
  if blocks.is_sealed(image, u32(block)) { return }
  fail if blocks.is_erased(image) { Problem.blank } else { Problem.damaged }
}
