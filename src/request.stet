// What the user asked for, which is the same for every listed device.

import ./devices { Positive }
import ./fleet { Goal }

pub data Request {
  patch_bytes: Positive,
  goal: Goal,
  current_bytes: Positive?,  // The chunk size in use today, if advice on it is wanted.
}
