# Notes

## Open questions
None.

## Rules that must always hold
1. If I pause for less than the hold, it's still one attempt. If I pause for the whole hold it's over, even if I sway gently within the setting, and it stays over. The hold is the one that I last chose, even if the pause had begun by then.
2. Moving slowly isn't pausing, so long as I go further than the sway and change enough pixels. Frames that change too few count toward the pause, and a quick sway of a sharp edge is movement, whatever the setting.
3. What I'm watching, and what I've saved, is never recorded over, or disturbed by an import or a change of hold.
4. Neither an import nor a change of hold counts as time or movement. An import never disturbs what I'm signing, and only old frames that no attempt could still need may leave the pool sooner.
5. A replay shows every frame of my attempt, in the order that I signed it, at any speed.
6. The camera always has room for my next attempt, with its lead-in and its closing pause, beside the latest attempt and one replay. Favorites may have all the rest. A save, an import or a longer hold that would take that room is refused, and changes nothing.
7. If a hold is refused because of my favorites, forgetting that many frames of them lets me have it, and forgetting fewer doesn't.
8. A frame is never copied, and its handle, imported or not, never shows me some other frame, so long as I use it with the mirror that it came from.
9. A movement that's too short to be an attempt never costs me the sign before it.
10. If I'm told that a movement has gone on too long, it can only end as `too_long`. Any that ends so was known to be before it ended.
11. A sign that I export comes back exactly as it was. An import that's refused or fails leaves no part of a sign behind.
12. Once my mirror is made, recording needs no more memory.

## Other rules
- The first frame never moves, since there's nothing to compare it with.
- A twitch that comes less than a hold after a sign, or before one, is part of that attempt.
- An attempt's frames end with its last movement. The pause that ends it isn't replayed.
- An attempt that's too long can be replayed and saved like any other. If it has lost its first movement, it lines up beside another by its first frame.
- A `longest_attempt` under 200ms is refused, by the name `shortest_attempt`, unless that's lowered too.
- A favorite can't be forgotten while it's beside a replay. If it's the attempt that's being replayed, it can, and the replay goes on.
- Saving an attempt twice takes room once, and leaves its name alone. Importing a sign twice makes two favorites.
- Names are compared exactly, byte for byte. Giving a favorite the name that it already has does nothing.
- Forgetting a favorite frees its name, even if it's still kept, and it's unnamed if it's then exported or saved again.
- An import keeps its stored lead-in, even if that's longer than this mirror's, and `shortest_attempt` doesn't apply to it. A bad stored name is damage, even if the app gives another.
- A longer hold can't look back to frames that an import took from the pool under a shorter one.
- A refusal's text writes a shortfall of 1,000 frames or more with a comma, as in "that hold needs 1,010 frames that favorites are using".
