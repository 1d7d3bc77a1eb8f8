# Reviews

## 2027-01-08, at 30dc3a9

Two bugs, and no break of the ringing rules. "At 10" means while "Changes rung" shows 10. Each input
below was given to the released page, in headless Chromium.

**Tried.** In the page: 89 films with random requests, pauses, calls and changes of lag, half of them
heckled again during Watch again, and each compared with its address at another lag. Also real clicks and
keys, a dozen sizes of window, and a called film on the real audio clock. On the composer, built by
itself: some 49,000 films with a request or a few, 54,000 requests in heckled films and 1,250 calls, and
every order recorded as asked before the first scene. In the heckled films, each "walled off" and
each way home from a call matched a separate solver. Nothing panicked. Nobody has
listened, and no real phone or other browser was tried.

### Bugs

**1. Back Rounds can cut minutes off a 12-minute film, though the rules don't force it.**

- Input: open `?print=462&length=epic`, roll it, and at 230 press Back Rounds. Or open
  `?print=462&length=epic&requests=654321.230.236`.
- Right: home in about 360 changes, as it's home in 365 if left alone. README.md says that after a
  request "he carries on to about the planned length", and only allows an early end "when the rules
  leave no other way". They do leave one: a separate search found a true piece of 365 changes with
  the same first 236 frames, and a shortest way to Back Rounds.
- Seen: it's rung in frame 240, and The End says "Home in 283 changes", at 9:07 and not 11:41.
- Likewise at 12 min: on print 125, Back Rounds at 30 ends at 290 (364 is possible). On print 950,
  Tittums at 194 and Back Rounds at 210 end at 263 (365 is possible). Of 4,922 long films with Back
  Rounds asked for, 9 ended under 316 changes. None of those had to, and left alone each had over 360.

**2. On a phone held sideways, "That's all!" scrolls the sign and the rescue out of sight.**

- Input: in a window of 844 by 390, roll print 77 at 2 min. The film and the button are both in sight.
  At 10, press "That's all!", and touch nothing else.
- Right: the ticket's case 1, which is to work "on a phone too". The viewer sees "Homeward!" go up,
  and then the rescue and "Saved!". That ending is what the button is for.
- Seen: the page jumps down 181 pixels to his answer, and stays there to The End. The strip is still in
  sight, but the ringers, the sign and the cards are above the window, so not a letter of "Homeward!"
  or "Saved!" is seen unless the viewer scrolls back.
- Likewise at 667 by 375, 915 by 356 and 844 by 340. At 932 by 430, and upright at 375 by 553, the sign
  is seen but "Saved!" isn't. Both are seen at 390 by 664, 360 by 640 and 1280 by 600.

### For the owner to decide

- **A forced early end can come sooner than README.md suggests, and with no warning.** The limit is
  settled, but it says "late in a piece". On 12-minute print 936, 214365 at 102 is home in 116 changes,
  in under four minutes. The named buttons can do it too: on 12-minute print 120, Kings at 138, Back
  Rounds at 162 and Tittums at 182 end at 193. He only says "Accepted: he'll find a way". Should he say
  that it will end the film?
- **A refusal stays up after it has stopped being true,** as the answer that the ticket mended did. On
  print 77, press Back Rounds at 10 and Queens at 18. At The End he still says "another request is open.
  Back Rounds comes first", and never says that it was rung in frame 22.
- **In a replay, an old refusal hides his answer to the call.** Open `?print=77&call=10.16`, and at 5
  ask for 124356. The sign goes up at 10, but he keeps saying "124356 was already rung", even when the
  viewer presses "That's all!" for the first time, since that counts as a second press.

README.md's examples of its other limits (Nos. 228, 12623 and 42869) are as it says.

## 2027-01-08, at 293523f

No new bug. The code hasn't changed since the review above, so its two bugs stand. This one looked
where that didn't, in the page from `stet build`, in headless Chromium.

**Tried.**

- On the real audio clock: a whole 12-minute film with the processor slowed four times, which sent all
  2,184 bells on the beat. Also 300 quick pauses, half with a lag of 0.25 s, and a hidden tab, with no bell
  lost or doubled. Leaving the page and coming Back skips five bells, much as README.md says of sleep.
- Four whole films at full volume with a bell followed, and none clipped. With the processor slowed six
  times, the slowest of five requests and five calls took a third of a second.
- Double taps on Roll the film, Watch again and Roll another, in eleven sizes of window. Also turning a
  phone mid-film, the keys with the focus in several places, the site in a subfolder, and 13 odd or
  cut-off addresses.
- On the composer, built by itself, with prints drawn from all 999,999: 60,000 short films left alone,
  75,000 films with one request, and 18,000 with several, some of them called home. None panicked or
  needed the reserve, and all that were left alone gasped. Two more showed bug 1 above, such as
  `?print=829852&length=epic&requests=654321.110.116`, which is home in 298 changes.

Nobody has listened, and no real phone, screen reader or other browser was tried.

### For the owner to decide

- **Should he go round, if going straight for a request would end the film?** README.md says both that
  he makes straight for it, and that a film only ends early "when the rules leave no other way". He
  keeps to the first, even where the rules of ringing do leave a way.
  - On 5-minute print 461447, ask for 326514 at 53 and 214365 at 89. That's rung in frame 102, and the
    film is home in 103 changes, with no gasp. A separate search found a true piece of 161 changes with
    the same first 96 frames, which rings it just one frame later.
  - On 5-minute print 829444, Tittums at 88 is home in 98 changes. Left alone, that film rings Tittums
    anyway, in frame 159 of 161. So does README.md's own example, No. 228, in frame 157 of 159.
- **Play at The End throws the film away, and Back doesn't return to it.** On print 77, press Back
  Rounds at 10, and press Play at The End. Another print rolls, and its address replaces the only record
  of the old film and its requests. Back then leaves the site. Should Play watch it again, or Back
  bring it back?
- **A double click on a named order hides that it was accepted.** On print 77, press Queens twice at 10.
  He says "Refused: another request is open. Queens comes first." up to The End, though Queens is rung
  in frame 20. This is an easier way to meet the stale refusal above.
- **With forced colors, as in Windows' contrast themes, the doors don't light.** At 59 on print 77, the
  one way out looks like the other eleven, though the figure beside them is right. In a light theme
  the caption under the strip is also white on white, and can't be read.
