# Notes

## Open questions
None.

## Rules that must always hold
1. If I pause for less than the hold time, it's still one attempt, and moving slowly isn't pausing, so long as I go further than the sway. But frames that change too few pixels count toward the pause, even at the slow end or start of a movement. A longer hold helps. If I pause for the whole hold it's over, even if I sway gently within the setting. A quick sway of a sharp edge is movement, whatever the setting.
2. What I'm watching, and what I've saved, is never recorded over.
3. A replay shows every frame of my attempt, in the order that I signed it, at any speed.
4. The camera always has room for my next attempt and its lead-in. A save, an import or a longer hold that would take that room is refused, and changes nothing.
5. A frame is never copied, and its handle, imported or not, never shows me some other frame. A handle is good only with the mirror that it came from, which nothing checks.
6. A movement that's too short to be an attempt never costs me the sign before it.
7. A sign that I export comes back exactly as it was. An import that's refused or fails leaves no part of a sign behind.
8. Importing never disturbs what I'm signing, watching or have saved. It isn't time or movement, and only old frames that no attempt could still need may leave the pool sooner.
9. Each pause is judged by the hold that I last chose, even if it had begun by then. A movement that has ended stays ended.
10. Changing the hold never disturbs what I'm watching or have saved, and is never taken for a sign.
11. If I'm told that a movement has gone on too long, it can only end as `too_long`. Any that ends so was known to be before it ended.
12. Once my mirror is made, recording needs no more memory.
13. If a hold is refused because of my favorites, forgetting that many frames of them lets me have it, and forgetting fewer doesn't.

## Other rules
- Live recording keeps room for the longest attempt with its lead-in and its closing pause, for the latest attempt, and for one replay. Favorites, saved or imported, may have all the rest.
- A twitch that comes less than a hold after a sign, or before one, is part of that attempt.
- The default `shortest_attempt` doesn't give way to a shorter `longest_attempt`. So one under 200ms is refused, by the name `shortest_attempt`, unless that's lowered too.
- The first frame never moves, since there's nothing to compare it with.
- An attempt's frames end with its last movement. The pause that ends it isn't replayed.
- An attempt that's too long stays one attempt, and is reported as too long. It keeps its last `lead_in` + `longest_attempt` frames, or fewer if they'd reach into the attempt before. It can be replayed and saved like any other.
- A new attempt doesn't interrupt a replay. The caller chooses when to replay it.
- A replay that's over keeps its frames until it's stopped or replaced, so it can still be watched again or saved.
- Side by side, the two first movements come together. The side with less lead-in waits on its first frame, and the shorter side rests on its last. An attempt that was too long to keep its first movement lines up by its first frame.
- Saving an attempt twice takes room once, and leaves its name alone. Importing a sign twice makes two favorites.
- Names are compared exactly, byte for byte. Giving a favorite the name that it already has does nothing.
- Only a favorite has a name. Forgetting it frees the name, even if it's still kept, and it's unnamed if it's then exported or saved again.
- An import keeps its stored lead-in, even if that's longer than this mirror's, and `shortest_attempt` doesn't apply to it. A bad stored name is damage, even if the app gives another.
- A favorite can't be forgotten while it's beside a replay. If it's the attempt that's being replayed, it can, and the replay goes on.
- If the camera fails, that frame isn't recorded, and doesn't count as time, however many fail. So signing before and after an outage can be one attempt, which replays with no gap.
- A camera has to fill its whole buffer, and the pool has to fit in memory. Neither is checked.
- Moving the simulated hand in 0 frames does nothing.
- A new hold that comes to the same number of frames does nothing.
- Of several holds between two frames, only the last counts. But what an import took from the pool under a shorter one can't be looked back to.
- A refusal's text writes a shortfall of 1,000 frames or more with a comma, as in "that hold needs 1,010 frames that favorites are using".
