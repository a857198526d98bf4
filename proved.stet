// Proofs that take several calls, or an app's own code. The package's users can't import this.
// Its parts are in proved/:
//
//   stand_ins       a camera, a reader and a writer, for proving `record`, import and export
//   stored_signs    a sign comes back as it was, and a kept attempt's handles show its pictures
//   refused_holds   forgetting the frames that a refusal names gets the hold, and fewer doesn't
//   replays         a replay shows every frame in order, keeps its pace and ends

part proved/stand_ins
part proved/stored_signs
part proved/refused_holds
part proved/replays

import ./detector { Span }
import ./mirror {
  Attempt, BadSettings, Event, Mirror, Refusal, Speed, View, read_frames, total_frames,
}
import ./pool { Pool }
import ./replay { Replay, first_movement, position, replay_length, shows_step }
import ./slot { Slot }
import ./stored { Reader, joined }
