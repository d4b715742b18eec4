# Notes

## Rules that must always hold
1. No record is ever lost or doubled. Each is in exactly one slot, in the gripper or on the turntable.
2. When a record plays, everyone who is waiting for it is served, once, and everyone else keeps their place in line.
3. My tip depends only on how many later requests were played ahead of mine, and being passed over never makes it larger.
4. The tally is honest. Silence is counted only while no song plays, a song is wrong only if nobody was waiting for it, and nothing changes after closing time.
5. If I cue a record before the song fades, there's no silence, and the song isn't cut short.
6. The arm stays on its rail, stops where the marker says it will, and moves a record only where it's standing still.
7. The machine does nothing that I didn't tell it to, and a pause lasts until I end it.
8. While I can see the night, no key but Ctrl-C ends it early unless I was asked and answered y.
9. If I'm asked and I carry on, the night is exactly as I left it.
10. A capital does just what its small letter does.

## Other rules
- The night runs from 8:00 to midnight, at a minute a second. It stops on the stroke, even in the middle of a song. Those still waiting tip nothing, and cost nothing.
- There are 18 records and 22 slots. Record A is playing when the night opens, and isn't a wrong song. The rest are shuffled.
- The turntable is never empty: playing a record swaps it with the one that was there. The gripper can't swap with a full slot.
- A request is served, and its tip is paid, when its song starts.
- Being passed over counts requests, not songs, so one song that answers three later requests passes an earlier customer over three times. Requests that the same song answers aren't ahead of each other.
- A wrong song is a record that nobody is waiting for when it starts to play.
- Driving, braking or a crash calls off a cue, or a Space that hasn't acted yet. Nothing else does: a second Space, a pause, the question and a terminal that's too small all leave it standing.
- After the gripper moves a record, the arm is held for 0.3 s. A drive key in that time is remembered, and Space only brakes. A jammed arm ignores every key. The hint offers Space, and the marker is filled in, only when Space would move or cue a record.
- An arm that stops between two places creeps to the nearer.
- A customer has one request at a time, and never asks for the record on the turntable. A regular whose hours are over still waits for a request that they've made.
- Customers stop asking while the line is full. It holds two requests at opening, and six by closing.
- A night's number, from 0 to 4,294,967,295, fixes the rack and the crowd's luck. Who asks for what also depends on how the night is played. Enter at closing goes on to the next number, and to 0 after the last.
- Takings can be negative. The boss gives two stars from $8, three from $16, four from $23 and five from $28.
- A record that several people are waiting for shows the earliest of their places in line.
- From the key that opens the diner until closing time, in play or in a pause, q stops the night and asks "Quit, and lose this night?" The question leaves the rack and the arm in view, and names the keys that answer it. Before opening and on the closing tally, q quits at once.
- At the question, y quits with status 0. Space, Enter or p carries on, and that Space doesn't work the gripper. n or Esc leaves the night paused, with the instructions showing. Every other key is ignored, even a second q. In every other way the question is a pause, and at any other time y and n do nothing.
- Ctrl-C and signals end the program at once, even at the question.
- Alt with a letter counts as Esc and then that letter, since a terminal sends the two alike. Function keys do nothing, though some are sent with a capital in them.
- The night stands still while the terminal is too small. There q quits at once, and no other key answers the question, which is still up when the terminal is large enough again.
- Nothing is saved.
