# Reviews

## 2027-01-08, at 30dc3a9

Two bugs, and no break of the ringing rules. "At 10" means while "Changes rung" shows 10. Each input
below was given to the released page, in headless Chromium.

**Tried.** In the page: 89 films with random requests, pauses, calls and changes of lag, half of them
heckled again during Watch again, and each compared with its address at another lag. Also real clicks and
keys, a dozen sizes of window, and a called film on the real audio clock. On the composer, built by
itself: some 49,000 films with a request or a few, 54,000 requests in heckled films and 1,250 calls, and
every order recorded as asked before the first scene. In the heckled films, each "walled off" and
each way home from a call matched a separate solver. Nothing panicked. Nobody has
listened, and no real phone or other browser was tried.

### Bugs

**1. Back Rounds can cut minutes off a 12-minute film, though the rules don't force it.**

- Input: open `?print=462&length=epic`, roll it, and at 230 press Back Rounds. Or open
  `?print=462&length=epic&requests=654321.230.236`.
- Right: home in about 360 changes, as it's home in 365 if left alone. README.md says that after a
  request "he carries on to about the planned length", and only allows an early end "when the rules
  leave no other way". They do leave one: a separate search found a true piece of 365 changes with
  the same first 236 frames, and a shortest way to Back Rounds.
- Seen: it's rung in frame 240, and The End says "Home in 283 changes", at 9:07 and not 11:41.
- Likewise at 12 min: on print 125, Back Rounds at 30 ends at 290 (364 is possible). On print 950,
  Tittums at 194 and Back Rounds at 210 end at 263 (365 is possible). Of 4,922 long films with Back
  Rounds asked for, 9 ended under 316 changes. None of those had to, and left alone each had over 360.

**2. On a phone held sideways, "That's all!" scrolls the sign and the rescue out of sight.**

- Input: in a window of 844 by 390, roll print 77 at 2 min. The film and the button are both in sight.
  At 10, press "That's all!", and touch nothing else.
- Right: the ticket's case 1, which is to work "on a phone too". The viewer sees "Homeward!" go up,
  and then the rescue and "Saved!". That ending is what the button is for.
- Seen: the page jumps down 181 pixels to his answer, and stays there to The End. The strip is still in
  sight, but the ringers, the sign and the cards are above the window, so not a letter of "Homeward!"
  or "Saved!" is seen unless the viewer scrolls back.
- Likewise at 667 by 375, 915 by 356 and 844 by 340. At 932 by 430, and upright at 375 by 553, the sign
  is seen but "Saved!" isn't. Both are seen at 390 by 664, 360 by 640 and 1280 by 600.

### For the owner to decide

- **A forced early end can come sooner than README.md suggests, and with no warning.** The limit is
  settled, but it says "late in a piece". On 12-minute print 936, 214365 at 102 is home in 116 changes,
  in under four minutes. The named buttons can do it too: on 12-minute print 120, Kings at 138, Back
  Rounds at 162 and Tittums at 182 end at 193. He only says "Accepted: he'll find a way". Should he say
  that it will end the film?
- **A refusal stays up after it has stopped being true,** as the answer that the ticket mended did. On
  print 77, press Back Rounds at 10 and Queens at 18. At The End he still says "another request is open.
  Back Rounds comes first", and never says that it was rung in frame 22.
- **In a replay, an old refusal hides his answer to the call.** Open `?print=77&call=10.16`, and at 5
  ask for 124356. The sign goes up at 10, but he keeps saying "124356 was already rung", even when the
  viewer presses "That's all!" for the first time, since that counts as a second press.

README.md's examples of its other limits (Nos. 228, 12623 and 42869) are as it says.
