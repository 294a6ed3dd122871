// What a viewer sends to ask for a plan.
import json { Json }
import ./block_ids { BlockId }
import ./camera { Camera }
import ./focus { Focus, Length, Region }
import ./geometry { Point }

pub type Held = List<BlockId> where it.size <= 100_000, "can have at most 100,000 blocks"

pub data View is Json {
  position: Point,
  budget: Size,
  held: Held = [],
  camera: Camera? = none,
  region: Region? = none,
  finest: Length? = none,
  skip_empty: Bool? = none,
}

pub fn View.focus(self) -> Focus { Focus { region: @region, finest: @finest } }

pub fn View.skips_empty(self) -> Bool {
  // The planner's claims call this too, so they wouldn't notice a slip in it.
  claim result == (@skip_empty == true)

  @skip_empty else false
}
