# Notes

## Open questions about the spec
- Does "how many later requests were played ahead" count requests or songs? It counts requests here, so one song that answers three later requests passes an earlier customer over three times. Requests that the same song answers aren't ahead of each other.
- The spec doesn't say what a wrong song is. Here it's a record that nobody is waiting for when it starts to play.

## Rules that must always hold
1. No record is ever lost or doubled. Each is in exactly one slot, in the gripper or on the turntable.
2. When a record plays, everyone who is waiting for it is served, once, and everyone else keeps their place in line.
3. My tip depends only on how many later requests were played ahead of mine, and being passed over never makes it larger.
4. The tally is honest. Silence is counted only while no song plays, a song is wrong only if nobody was waiting for it, and nothing changes after closing time.
5. If I cue a record before the song fades, there's no silence, and the song isn't cut short.
6. The arm stays on its rail, stops where the marker says it will, and moves a record only where it's standing still.
