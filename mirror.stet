// A practice mirror for sign language. It finds each attempt from the movement in a camera's
// frames, and replays it while the camera keeps recording.

pub module
