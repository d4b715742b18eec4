# Reviews

## 2027-01-07, at dbcca9a
**No bug found.**

I read the code, and ran the built program on a real terminal.
- **Play.** Whole nights in real time, on Monday, in midweek and on Sunday. A replay, a cue, and the ledger into the next week and through a restart, with a full gripper and an empty one. Week 4,294,967,295, which wraps to 6. The racks, hearts and takings were right.
- **Saves.** The largest and smallest figures and one past each limit on a day's takings, eight days, a doubled record, the same save twice, one inside another, a repeated or missing field, a byte-order mark, deep nesting, and 1 MB and a byte more. Each was taken up, or refused and left untouched.
- **FILE.** Links, whether good, dangling or looped, a hard link, a pipe, a device, a folder, and odd or 255-byte names. FILE or its folder removed, renamed or replaced during play.
- **The terminal.** Alt and function keys, a paste, a flood of keys, Ctrl-Z and `fg`, Ctrl-C, sizes from 1 by 1 to 500 by 150, and a pipe in place of the terminal.
- **Not tried.** Permissions, since I ran as root, and a full disk.

### For the owner to decide
Each of these is as README.md or NOTES.md says, but can cost a player something.
1. **A failed save can't be tried again.** With `--week diner/w`, rename `diner` during Sunday, and press Enter twice after closing. Rename it back. q still offers only to lose "Sunday in week 42 and the start of week 49", and the one way to keep them is to play another whole night. In a terminal of 79 by 24, q loses them without asking. Should q try the save once more?
2. **A save replaces whatever has FILE's name by then, with no warning.** I left a game on week 42's ledger, put week 70 with a best of $190.00 in its file, and pressed Enter. The file then held week 49 with a best of $7.00. You've already ruled that the last game to save wins. But a text file that was put there during a night was replaced too, and so was the target of a link.
3. **A doubled Enter on Sunday's tally skips the ledger for good.** The second press begins the next week and saves it, so the seven days' takings are gone unseen. Only the best total is kept.

### Too small to call bugs
- Alt-Shift-O does nothing, where NOTES.md would have it pause as Esc does. A terminal begins some function keys with the same two bytes.
- After `ESC [ 23 $` (Shift-F11 in rxvt) or `ESC [ M` (F1 on a SCO console), a q that came 0.7 s later was lost.
