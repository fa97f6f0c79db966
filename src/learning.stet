// What a scheduler has learned, in the form that's saved.

import json { Json }
import ./histogram { Bin }

pub data Entry<Kind: Key + Copy + Owned, Item: Owned> { kind: Kind, tasks: List<Item> }

// A scheduler with a memory saves each task's size, oldest first. Those are never run together into
// counts, so a small file can't ask for a huge amount of memory. One without a memory saves its
// bins, smallest first.
pub type Learning<Kind: Key + Copy + Owned> =
  | in_order(List<Entry<Kind, Int>>)
  | counted(List<Entry<Kind, Bin>>)

pub Learning<Kind: Json + Key + Copy + Owned> is Json { is_saved = true }
