# The Perils of Six Bells

This web page composes a piece for six church bells as you listen, and shows the search as a silent
melodrama. It synthesizes every sound and draws every picture itself.

An *order* is one round of all six bells, and a *change* leads from one order to the next. The bells
start from the plain scale 123456, which is called *home*. They trade places, and have to get home
again without ringing any other order twice. That last scale is their rescue.

## Run it and watch a film

You need Stet, whose pages are experimental. This one has only been tried in Chromium.

    stet run --watch

Open <http://127.0.0.1:8080/?print=77&length=short&requests=654321.10.16>, turn your sound on, and
press **Roll the film**. About two minutes later, The End says:

    Home in 61 changes, with 12 takes burned.
    Back Rounds at frame 22

A *print* is the number from which a piece is composed. That address shows print 77, and replays a
viewer's request for the order 654321, which ringers call Back Rounds. If you leave off all that
follows the last slash, you get a random print, and can choose a film of 2, 5 or 12 minutes.

- Each *frame* of the film strip is one order, read from top to bottom. The bright one is being
  rung, and is said to be *in the gate*.
- To its right, the conductor tries the next four frames on handbells. That's a *take*. If it runs
  into an old order, that frame rises as a *villain*, and the take burns.
- The twelve *doors* under the screen are the changes that could come next. As their orders are used
  up, they go dark and the piano tightens. When one is left, a title card *gasps*, "Only one way out!"
- Click a ringer, or press 1 to 6, to bring that bell forward and trace its zigzag. P plays and pauses.
- While a film is rolling or paused, you can make a *request*. Type any order, or press Queens
  (135246), Kings (531246), Tittums (142536) or Back Rounds. You can also press **That's all!** to
  *call* the bells home early.

## What is proved, and what is only tested

The compiler proves that every piece keeps the rules of ringing and gets home, that its dead ends
and gasps are real, and that the conductor rings every request that he accepts. The proofs cover the
film as it's composed, the *score* that lists its notes, and the choice of title card.

They promise no length and no drama, so those are only tested. So are the address, the words of an
answer, the page's clock, the drawings and the sound, and that composing keeps up with the bells.
Each rule below says which kind it is. These commands check them all, and need `chromium` on the PATH:

    stet prove --thorough
    stet test --thorough --scripts

`stet release` writes the finished site to site/dist.

## The rules

### The piece

These are proved, whatever is requested or called:

- Every order has each bell once, and no bell moves more than one place in a change.
- The piece opens with home. Only that order ever returns, and its return ends the piece, within 720
  changes.
- The piece is composed a *scene* of takes at a time. Each scene adds at least one frame, and no
  scene, request or call alters a frame or a take that has been composed.
- Each burned take goes on from the piece by legal changes, and stops at its first repeat. Its villain
  is the frame that really had that order, and all that frame's bells are due before the take begins.
- The takes, burned or kept, come one at a time and in order. Each is over before the frames that it
  tried for are due.
- A kept take is just what's rung. A whole way home is held in reserve, and if a scene has to use that
  instead, it's marked, so that the caption can say so.
- The doors are exactly the legal changes, and one is a way out just when its order is unused or is home.
- The card gasps only when just one order could come next, and does so on each frame where that has
  become true. The tension is at its height just while there's one way out.
- Composing up to a moment provides every frame that's due by then, and each is on the strip in time.
- Each tower bell is due between 0.28 and 0.6 seconds after the one before. The score has each at its
  own time and pitch, and has no other tower bell.
- Composing a scene never hangs or panics. Nor does a replay, unless one of the two checks under
  Limits fails.

These are only tested:

- The search always finds a take to keep, so the reserve is never needed.
- A film lasts about as long as was chosen, and comes down to one way out. A short one meets villains
  and grows tense on the way.
- Each note is played once and in time, through pauses, in a hidden tab, and on headphones that lag by
  up to two seconds. The bells are in tune, and the handbells, the fire and the piano follow the takes
  and the tension.

### Requests

A request is *open* from being accepted until its frame is in the gate. The conductor gives the first
of these answers that fits:

1. He refuses with a hint if what's typed isn't the six bells once each, ignoring spaces.
2. He refuses if he has been called home, and gives the call as his reason, even for the open request.
3. He refuses the plain scale, with a hint.
4. If the order is the open request, he repeats that it's accepted.
5. He refuses if another request is open.
6. He refuses if the order has been rung or is being rung, and names the frame.
7. He accepts if it's among the frames already composed, and the rest of the piece stays as it was.
8. He refuses it as too late if home is already composed.
9. He refuses it as walled off if no piece that keeps the rules could go on through it.
10. Otherwise he accepts, even if that spoils the ending that he had planned.

These are proved:

- What's typed is read as an order just as answer 1 says. Of the other answers he gives the first that
  fits, and his reason is true when he gives it, as is any frame that he names.
- A refusal changes nothing in the film, and nor does asking again for the open request.
- An accepted request is rung before home.
- The card "By request:" only shows on a frame that was asked for, and always does unless the gasp
  has that frame.

These are only tested:

- The film's length comes before going straight. He takes a shortest way to the order whenever one
  leaves room for at least nine tenths of the planned length. Otherwise he goes round, or keeps the
  order for the ending and says so. He refuses nothing to protect the length, and still seeks his gasp.
- An open request has a poster on the screen. Once rung, it's marked on the strip and on the overview
  below that, and The End lists it.
- From the frame that rings a request, an answer that he'll find a way to it, that he's keeping it,
  or that it comes first, says instead that it was rung, and in which frame. An answer that it's
  already composed stays up. His answer never disagrees with the poster, or with the sign of a call.

### That's all!

These are proved:

- A press counts as a call just when it's the first, and home isn't composed yet. Any other press
  leaves the film as it was, so requests are answered as before. If home is composed and there has
  been no call, he names home's frame.
- A call takes back no request. A replay can't undo a call, or have a request accepted after it.

These are only tested:

- From the last composed frame, he gets home in as few changes as he can, and gives up his planned
  ending, the length and the gasp. If he owes a request, even one kept for the ending, he takes the
  shortest way home through it, which may not be the shortest way to it.
- The bells keep their pace, his takes are shown and heard as ever, and the film ends with the full
  rescue.
- He answers at once, and the page scrolls if it must to show both his answer and the film. In a low
  window his answer takes the heading's place, until the viewer asks for an order, or starts this film
  or another afresh. A second press leaves his last answer as it was.
- A sign says "Homeward!" until home is in the gate. The End adds "Called home at frame 10", naming
  the frame that was being rung at the call.

### The address and the page

These are all only tested:

- The address records the print, the length, each accepted request and any call. Opening it, or
  pressing **Watch again**, replays the same frames, takes, requests and call on any device.
- In `&requests=654321.10.16` or `&call=10.16`, frame 10 was in the gate, and the film was composed up
  to frame 16. A device composes further ahead the more its sound lags. So on a friend's, a poster may
  go up sooner or later by the difference, and the request counts as made from then.
- A recorded request or call is ignored if it's garbled, or if he'd now refuse it. His answer to a
  replayed call replaces any older one.
- In a replay, your own call or newly accepted request drops all that's recorded and still to come.
  A refusal drops nothing, and nor does asking again.
- A new film starts with no request or call, and so does the same print at another length.
- At The End, **Play** and P do what **Watch again** does. No button or key but **New film** and
  **Roll another** changes the address.
- All that's drawn matches the film. No villain, card, poster or sign is covered up, and the sign
  keeps clear of the strip and the overview. Rolling a film brings it into sight.
- With forced colors, the film and the doors keep their own, and the controls follow the theme.

## Limits

- **Two things are checked each time, and not proved.** He finds a way through any request that isn't
  walled off, and if he still owes it at a call, he finds one again. If either check failed, the page
  would panic and stop. The first has never failed, in the tests or in the 67,000 films that follow.
- **A request can still end a film early,** if he finds no way that leaves room. Of 41,000 films with
  one random request, none fell over a tenth short, and nor did any of 18,000 with several requests
  near home. Of about 7,900 that were asked again and again for orders that were nearly walled off,
  three did. Each ended with its last request, straight after it was made.
- **The gasp and the length are sought, and not promised.** All of 170,000 prints gasped. About one
  12-minute print in 8,000 is over a tenth short, and the worst found lasts nine minutes (No. 12623).
  The longest 2-minute one lasts 2:31 (No. 42869).
- **The proofs leave some things open.** They'd allow a piece of two changes, a request that was kept
  waiting for no reason, no tension until the last way out, or a score that had a bell twice. Those
  about the score and the cards cover a film's first hour, though no film lasts 23 minutes. Only
  composing scenes and replaying are proved not to panic. Setting up a new piece is only tested.
- **The conductor is forgetful on purpose.** Each dead end is a take that he made and had to throw
  away, but the same search sees every old frame in order to keep a way home.
- **The film doesn't wait for its sound.** If the sound card is interrupted, or the device sleeps, the
  bells that it missed are left out.
- **An address from an older version of the page** still opens. Its film is the same up to its first
  request, but may differ after that.
- **Each request adds up to 15 characters to the address.** A host that allows 8 KB has room for
  about 500.
- **No test uses a real sound card or contrast theme.** The scripts in site/test record Chromium's Web
  Audio offline, and measure contrast in Chromium's imitation of a theme.

## The code

In each scene the conductor has time for three hasty takes, in which he only remembers the newest
frames and that scene's villains. If they all burn, he checks every old frame as he makes the fourth.

There are 720 orders, so a short piece would never run low by chance. He therefore has a *plot*: he
picks his last three changes at the start, and spends the piece using up the orders around them. If
he hasn't been cornered by the end, he looks for another tight corner before he goes home.

| In site/src | What it has |
|-|-|
| ringing/ | The rules are in touch.stet, which is the place to start. The search is in conductor.stet, and plan.stet leads to his plot and his way to a request. |
| show/ | This times each bell, take and card, and answers and replays requests and the call. Its claims start in film.stet. |
| sound/ | This has the instruments, the score, and the speaker that plays it. |
| picture/ | This has the drawings. |
| projector.stet | This has the page's state and its clock. controls.stet starts and stops it, and address.stet reads and writes the address. |

The controls use Stet's look, icons and shortcuts. The shortcuts' palette and help sheet are left
out, since the program notes give all the keys in a sentence. Requests don't use the combobox, since
the four named orders have buttons, or toasts, since his answer has to stay up, and in a low window a
toast would cover the sign or the controls.
