// What a refusal says, for an app that shows it to the learner.

import mirror { Refusal }

fn text_of(refusal: Refusal) -> Text { "{refusal}" }

test text_of {
  :not_kept       => "that attempt is no longer kept"
  :not_a_favorite => "that attempt isn't a favorite"
  :beside_replay  => "that favorite is beside the attempt that's being replayed"
  :no_room(1)     => "saving would leave live recording 1 frame short"
  :bad_name       => "a name has to be 1 to 100 bytes"
  :name_taken     => "another favorite has that name"
  :damaged        => "the stored sign is damaged"
  :mismatched     => "the stored sign has another width, height or frame rate"
  :too_long       => "the stored sign is too long for this mirror"
}
