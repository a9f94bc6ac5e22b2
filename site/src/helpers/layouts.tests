// Reads the figures that these tests share with the scripts in test/.
import json { Json }

// How far from the ox's crown the ring's center can be, in the river's units.
pub data Reach is Json { side: F64, ahead: F64 }

// Each window is a width and a height. Only the scripts have time for the file's other windows.
pub data Layouts is Json {
  ring_reach: Reach,
  phones: List<(Int, Int)>,
  tablets_and_desktops: List<(Int, Int)>,
}

const file: [u8] = embed "../../../test/support/layouts.json"

pub fn layouts() -> Layouts { json.decode<Layouts>(file) }
